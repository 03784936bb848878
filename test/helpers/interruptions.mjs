// The ways in which the scripts here break the sound off.

// Presses the switch in one tab, and waits for the page to hear of it.
export async function switchSound(tab, page, from, to) {
  await tab.click(`Sound is ${from}`)
  await page.until(`document.body.textContent.includes("Sound is ${to}")`)
}

// Each way that the sound can stop, and how it comes back. `tab` is the one that's in view.
export const breaks = {
  "the switch": {
    begin: (page, tab) => switchSound(tab, page, "on", "off"),
    end: page => switchSound(page, page, "off", "on"),
  },
  "a phone call": {
    begin: page => page.read(`speakers.suspend()`),
    end: page => page.click("Next slap"),
  },
  // The browser says that it's playing, but its device takes no samples.
  "a stall": {
    begin: page => page.read(`
      Object.defineProperty(speakers, "state", { value: "running", configurable: true })
      speakers.suspend()`),
    end: page => page.read(`speakers.resume().then(() => delete speakers.state)`),
  },
}

// Chromium's audio thread answers messages even while it's suspended, and another browser's may not.
// This holds back those that are sent while `condition` is true, until the page's `thaw` is called.
export function holdMessages(page, condition = "true") {
  return page.read(`{
    const [post, held] = [MessagePort.prototype.postMessage, []]
    window.thaw = () => {
      MessagePort.prototype.postMessage = post
      for (const send of held) send()
    }
    MessagePort.prototype.postMessage = function (...message) {
      if (${condition}) held.push(() => post.apply(this, message))
      else post.apply(this, message)
    }
  }`)
}

// A phone call, during which the audio thread doesn't answer.
export async function freeze(page) {
  await holdMessages(page, `speakers.state !== "running"`)
  await breaks["a phone call"].begin(page)
}
