// Opens the built page in Chromium, and copies what that sends to the speakers into its `heard`.
import assert from "node:assert/strict"
import { spawn } from "node:child_process"
import { once } from "node:events"
import { mkdtemp, readFile, rm } from "node:fs/promises"
import { createServer } from "node:http"
import { tmpdir } from "node:os"
import { extname, join } from "node:path"
import { setTimeout as sleep } from "node:timers/promises"

const types = { ".html": "text/html", ".js": "text/javascript", ".mjs": "text/javascript" }

const recorder = `registerProcessor("recorder", class extends AudioWorkletProcessor {
  process([[samples]]) { if (samples) this.port.postMessage(samples); return true }
})`

// This runs in the page before its own script does, and copies whatever is played.
function tapSpeakers() {
  window.heard = []
  window.AudioContext = class extends AudioContext {
    constructor(options) {
      super(options)
      window.speakers = this
      const bus = new GainNode(this)
      bus.connect(this.destination)
      this.audioWorklet.addModule("/recorder.js").then(() => {
        const tap = new AudioWorkletNode(this, "recorder")
        tap.port.onmessage = ({ data }) => heard.push(...data)
        bus.connect(tap).connect(super.destination)
        window.isReady = true
      })
      Object.defineProperty(this, "destination", { value: bus })
    }
  }
}

// This can run in its place, for a browser that has no sound.
export function removeSpeakers() {
  window.heard = []
  window.isReady = delete window.AudioContext
}

async function serveSite() {
  const server = createServer(async (request, response) => {
    const path = request.url === "/" ? "/index.html" : request.url
    const body = path === "/recorder.js"
      ? recorder
      : await readFile(join(process.env.SITE, path)).catch(() => null)
    response.writeHead(body ? 200 : 404, { "content-type": types[extname(path)] ?? "text/plain" })
    response.end(body)
  })
  await once(server.listen(0, "127.0.0.1"), "listening")
  return server
}

// Returns a function that sends Chromium a DevTools command and waits for its answer.
function connectTo(chromium) {
  const waiting = []
  let unread = ""
  chromium.stdio[4].on("data", chunk => {
    const messages = (unread + chunk).split("\0")
    unread = messages.pop()
    for (const message of messages.map(text => JSON.parse(text))) waiting[message.id]?.(message.result)
  })
  return (method, params, sessionId) => new Promise(resolve => {
    const id = waiting.push(resolve) - 1
    chromium.stdio[3].write(JSON.stringify({ id, method, params, sessionId }) + "\0")
  })
}

async function openPage(send, url, prepare) {
  const { targetId } = await send("Target.createTarget", { url: "about:blank" })
  const { sessionId } = await send("Target.attachToTarget", { targetId, flatten: true })
  const command = (method, params) => send(method, params, sessionId)
  const read = async expression =>
    (await command("Runtime.evaluate", { expression, returnByValue: true })).result.value
  const until = async condition => {
    for (let tries = 0; !await read(`!!(${condition})`); tries++) {
      assert(tries < 1000, `The page never got to: ${condition}`)
      await sleep(20)
    }
  }
  const click = async label => {
    const { x, y } = await read(`{
      const button = [...document.querySelectorAll("button")]
        .find(button => button.textContent === "${label}")
      button.scrollIntoView({ block: "center", behavior: "instant" })
      button.getBoundingClientRect().toJSON()
    }`)
    for (const type of ["mousePressed", "mouseReleased"]) {
      await command("Input.dispatchMouseEvent", { type, x: x + 15, y: y + 15, button: "left", clickCount: 1 })
    }
  }
  const slide = (label, value) => read(`{
    const slider = document.querySelector('input[aria-label="${label}"]')
    slider.value = ${value}
    slider.dispatchEvent(new Event("input", { bubbles: true }))
  }`)
  // This hides every other tab.
  const show = async () => {
    await command("Page.bringToFront")
    await until(`!document.hidden`)
  }
  const load = async (method, params) => {
    await read(`window.isLeaving = true`)
    await command(method, params)

    // A question that's asked just as the old page goes gets no answer.
    while (!(await command("Runtime.evaluate", { expression: "!window.isLeaving" }))?.result.value) await sleep(20)
    await until(`window.isReady && document.querySelector("button")`)
  }
  const reload = () => load("Page.reload")
  const close = () => send("Target.closeTarget", { targetId })
  await command("Page.enable")
  await command("Page.addScriptToEvaluateOnNewDocument", { source: `(${prepare})()` })
  await load("Page.navigate", { url })
  return { read, until, click, slide, show, reload, close, command }
}

// Starts Chromium, with an empty shelf, and gives `play` a function that opens the page in a new tab.
export async function inChromium(play) {
  const server = await serveSite()
  const url = `http://127.0.0.1:${server.address().port}/`
  const profile = await mkdtemp(join(tmpdir(), "listen-"))
  const chromium = spawn(
    process.env.CHROME_PATH ?? "chromium",
    ["--headless", "--no-sandbox", "--mute-audio", "--remote-debugging-pipe", "--window-size=1280,900",
      "--autoplay-policy=document-user-activation-required", `--user-data-dir=${profile}`],
    { stdio: ["ignore", "ignore", "ignore", "pipe", "pipe"] },
  )
  const send = connectTo(chromium)
  const deadline = setTimeout(() => { chromium.kill(); throw new Error("The page got stuck.") }, 180_000)
  try {
    await play((prepare = tapSpeakers, fragment = "") => openPage(send, url + fragment, prepare))
  } finally {
    send("Browser.close")
    await once(chromium, "exit")
    clearTimeout(deadline)
    server.close()
    await rm(profile, { recursive: true, force: true, maxRetries: 5 })
  }
}
