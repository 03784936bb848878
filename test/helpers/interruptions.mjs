// The ways in which the scripts break the sound off.
import { setTimeout as sleep } from "node:timers/promises"

// Presses the switch in one tab, and waits for the page to hear of it.
export async function switchSound(tab, page, from, to) {
  await tab.click(`Sound is ${from}`)
  await page.until(`document.body.textContent.includes("Sound is ${to}")`)
}

// Each way that the sound can stop, and how it comes back. `tab` is the one that's in view.
export const breaks = {
  "the switch": {
    begin: (page, tab) => switchSound(tab, page, "on", "off"),
    end: page => switchSound(page, page, "off", "on"),
  },
  "a phone call": {
    begin: page => page.read(`speakers.suspend()`),
    end: page => page.click("Next slap"),
  },
  // The browser says that it's playing, but its device takes no samples.
  "a stall": {
    begin: page => page.read(`
      Object.defineProperty(speakers, "state", { value: "running", configurable: true })
      speakers.suspend()`),
    end: page => page.read(`speakers.resume().then(() => delete speakers.state)`),
  },
}

// Chromium's audio thread answers messages even while it's suspended, and another browser's may not.
// This holds back those that are sent while `condition` is true, until the page's `thaw` is called.
export function holdMessages(page, condition = "true") {
  return page.read(`{
    const [post, held] = [MessagePort.prototype.postMessage, []]
    window.thaw = () => {
      MessagePort.prototype.postMessage = post
      for (const send of held) send()
    }
    MessagePort.prototype.postMessage = function (...message) {
      if (${condition}) held.push(() => post.apply(this, message))
      else post.apply(this, message)
    }
  }`)
}

// A phone call, during which the audio thread doesn't answer.
export async function freeze(page) {
  await holdMessages(page, `speakers.state !== "running"`)
  await breaks["a phone call"].begin(page)
}

// The sound plays on in a hidden tab, which doesn't look at it, and then freezes. Once the tab is
// shown, the page gives up waiting for an answer, and goes on from far behind what's been heard.
export async function fallBehind(page, other, { hiddenFor = 3000, shownFor = 1300 } = {}) {
  await other.show()
  await sleep(hiddenFor)
  await freeze(page)
  await page.show()
  await sleep(shownFor)
}
