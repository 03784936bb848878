#!/usr/bin/env node
// Plays the built page in Chromium, in real time, and records what it sends to the speakers. A page
// test can't do this, because its clock is simulated and the audio thread's isn't.
import assert from "node:assert/strict"
import { spawn } from "node:child_process"
import { once } from "node:events"
import { mkdtemp, readFile, rm } from "node:fs/promises"
import { createServer } from "node:http"
import { tmpdir } from "node:os"
import { extname, join } from "node:path"
import { setTimeout as sleep } from "node:timers/promises"

const types = { ".html": "text/html", ".js": "text/javascript", ".mjs": "text/javascript" }

const recorder = `registerProcessor("recorder", class extends AudioWorkletProcessor {
  process([[samples]]) { if (samples) this.port.postMessage(samples); return true }
})`

// This runs in the page before its own script does, and copies whatever is played.
function tapSpeakers() {
  window.heard = []
  window.AudioContext = class extends AudioContext {
    constructor(options) {
      super(options)
      window.speakers = this
      const bus = new GainNode(this)
      bus.connect(this.destination)
      this.audioWorklet.addModule("/recorder.js").then(() => {
        const tap = new AudioWorkletNode(this, "recorder")
        tap.port.onmessage = ({ data }) => heard.push(...data)
        bus.connect(tap).connect(super.destination)
        window.isReady = true
      })
      Object.defineProperty(this, "destination", { value: bus })
    }
  }
}

function removeSpeakers() {
  window.heard = []
  window.isReady = delete window.AudioContext
}

// A slap is a sharp corner in the wave, far sharper than any in the few milliseconds before it.
function countSlaps(samples) {
  const peaks = []
  for (let i = 2; i < samples.length; i++) {
    const corner = Math.abs(samples[i] - 2 * samples[i - 1] + samples[i - 2])
    peaks[Math.floor(i / 48)] = Math.max(peaks[Math.floor(i / 48)] ?? 0, corner)
  }
  let count = 0, last = 0
  for (let i = 4; i < peaks.length; i++) {
    if (i > last + 4 && peaks[i] > Math.max(1e-4, 2 * Math.max(...peaks.slice(i - 4, i)))) {
      count += 1
      last = i
    }
  }
  return count
}

// The samples at which blows land, at any pitch. site/src/rules/listening.tests says how it works.
function findBlows(samples) {
  const notches = 15
  let wave = samples.map(sample => sample / Math.sqrt(1 - sample * sample))
  for (let notch = 0; notch < notches; notch++) {
    const cosine = 0.25 + 0.75 * Math.cos(Math.PI * (notch + 0.5) / notches)
    wave = wave.map((sample, i) =>
      (sample - 2 * cosine * (wave[i - 1] ?? 0) + (wave[i - 2] ?? 0)) / (2 + 2 * cosine))
  }
  const blows = []
  for (let i = 2 * notches; i < wave.length; i++) {
    if (Math.abs(wave[i]) > 2e-6) {
      blows.push(i)
      i += 2 * notches
    }
  }
  return blows
}

async function serveSite() {
  const server = createServer(async (request, response) => {
    const path = request.url === "/" ? "/index.html" : request.url
    const body = path === "/recorder.js"
      ? recorder
      : await readFile(join(process.env.SITE, path)).catch(() => null)
    response.writeHead(body ? 200 : 404, { "content-type": types[extname(path)] ?? "text/plain" })
    response.end(body)
  })
  await once(server.listen(0, "127.0.0.1"), "listening")
  return server
}

// Returns a function that sends Chromium a DevTools command and waits for its answer.
function connectTo(chromium) {
  const waiting = []
  let unread = ""
  chromium.stdio[4].on("data", chunk => {
    const messages = (unread + chunk).split("\0")
    unread = messages.pop()
    for (const message of messages.map(text => JSON.parse(text))) waiting[message.id]?.(message.result)
  })
  return (method, params, sessionId) => new Promise(resolve => {
    const id = waiting.push(resolve) - 1
    chromium.stdio[3].write(JSON.stringify({ id, method, params, sessionId }) + "\0")
  })
}

async function openPage(send, url, prepare) {
  const { targetId } = await send("Target.createTarget", { url: "about:blank" })
  const { sessionId } = await send("Target.attachToTarget", { targetId, flatten: true })
  const command = (method, params) => send(method, params, sessionId)
  const read = async expression =>
    (await command("Runtime.evaluate", { expression, returnByValue: true })).result.value
  const until = async condition => {
    for (let tries = 0; !await read(`!!(${condition})`); tries++) {
      assert(tries < 1000, `The page never got to: ${condition}`)
      await sleep(20)
    }
  }
  const click = async label => {
    const { x, y } = await read(`{
      const button = [...document.querySelectorAll("button")]
        .find(button => button.textContent === "${label}")
      button.scrollIntoView({ block: "center", behavior: "instant" })
      button.getBoundingClientRect().toJSON()
    }`)
    for (const type of ["mousePressed", "mouseReleased"]) {
      await command("Input.dispatchMouseEvent", { type, x: x + 15, y: y + 15, button: "left", clickCount: 1 })
    }
  }
  const slide = (label, value) => read(`{
    const slider = document.querySelector('input[aria-label="${label}"]')
    slider.value = ${value}
    slider.dispatchEvent(new Event("input", { bubbles: true }))
  }`)
  await command("Page.enable")
  await command("Page.addScriptToEvaluateOnNewDocument", { source: `(${prepare})()` })
  await command("Page.navigate", { url })
  await until(`window.isReady && document.querySelector("button")`)
  return { read, until, click, slide }
}

// Presses a button that twangs, does `meanwhile`, and waits for the sound to die away.
async function record(page, button, meanwhile = async () => {}) {
  await page.read("heard.length = 0")
  await page.click(button)
  await page.until(`document.querySelector(".blur")`)
  await meanwhile()
  await page.until(`!document.querySelector(".blur")`)
  await sleep(500)
  return { counted: await figure(page, ".slaps .figure"), samples: await page.read("heard") }
}

async function figure(page, selector) {
  const text = await page.read(`document.querySelector("${selector}").textContent`)
  return Number(text.replace(/[^\d.]/g, ""))
}

async function twang(page, meanwhile) {
  const { counted, samples } = await record(page, "Twang", meanwhile)
  return { counted, heard: countSlaps(samples) }
}

// Plays a twang or a trick, and returns its blows, which have to be the slaps on the screen.
async function expectMatch(page, button, what) {
  const { counted, samples } = await record(page, button)
  const blows = findBlows(samples)
  assert(counted > 100)
  assert.equal(blows.length, counted, `${what}: ${blows.length} heard, ${counted} counted`)
  console.log(`${what}: ${counted} slaps were heard and counted.`)
  return blows
}

async function checkAloud(page) {
  const first = await twang(page)
  assert(first.counted > 100)
  assert.equal(first.heard, first.counted, "every slap of the very first twang is heard")

  const muted = await twang(page, () => page.click("Sound is on"))
  assert.equal(muted.counted, first.counted, "the count carries on when the sound goes off")
  assert(muted.heard < muted.counted)
  assert.deepEqual(await twang(page), { counted: first.counted, heard: 0 })

  const unmuted = await twang(page, () => page.click("Sound is off"))
  assert.equal(unmuted.counted, first.counted, "the count carries on when the sound comes back")
  assert.deepEqual(await twang(page), first)
  console.log(`${first.heard} slaps were heard, and ${first.counted} were counted.`)
}

async function checkHighPitches(page) {
  await page.click("Hacksaw blade")
  await expectMatch(page, "The wobble", "The hacksaw blade's wobble")

  await page.click("Wooden ruler")
  await page.slide("Over the edge", 30.0123)
  await page.slide("Finger from the edge", 4)
  const blows = await expectMatch(page, "Twang", "The highest pitch")

  // The audio thread kept that length exactly. The strip can be grabbed to 30 mm past its tip.
  const reach = await page.read(`document.querySelector(".free-end").getAttribute("width")`)
  assert(Math.abs(reach - 60.0123) < 1e-9, `The strip reaches to ${reach - 30} mm`)

  // This also fails if the browser plays the samples at another rate than they were made for.
  const seconds = (blows.at(-1) - blows[0]) / await page.read("speakers.sampleRate")
  const [heard, shown] = [(blows.length - 1) / seconds, await figure(page, ".pitch .figure")]
  assert(shown > 1400 && Math.abs(heard - shown) < 1, `${heard} Hz was heard, and ${shown} Hz shown`)

  await page.slide("Putty's weight", 5)
  await expectMatch(page, "The swoop", "A swoop with putty")
}

// A phone does this for a call. The twang then ends in silence, while the audio thread still has the
// strip in mid-swing.
async function checkInterrupted(page) {
  await record(page, "Twang", () => page.read("speakers.suspend()"))

  // A slow message gives the audio thread time to play that strip, if it's allowed to.
  await page.read(`{
    const post = MessagePort.prototype.postMessage
    MessagePort.prototype.postMessage = function (...message) {
      setTimeout(() => post.apply(this, message), 50)
    }
  }`)
  await expectMatch(page, "Twang", "The twang after an interruption")
}

async function checkWithoutSound(page) {
  await page.until(`document.body.textContent.includes("you can only watch")`)
  assert((await twang(page)).counted > 100)
}

const server = await serveSite()
const url = `http://127.0.0.1:${server.address().port}/`
const profile = await mkdtemp(join(tmpdir(), "listen-"))
const chromium = spawn(
  process.env.CHROME_PATH ?? "chromium",
  ["--headless", "--no-sandbox", "--mute-audio", "--remote-debugging-pipe", "--window-size=1280,900",
    "--autoplay-policy=document-user-activation-required", `--user-data-dir=${profile}`],
  { stdio: ["ignore", "ignore", "ignore", "pipe", "pipe"] },
)
const send = connectTo(chromium)
const deadline = setTimeout(() => { chromium.kill(); throw new Error("The page got stuck.") }, 180_000)
try {
  const page = await openPage(send, url, tapSpeakers)
  await checkAloud(page)
  await checkHighPitches(page)
  await checkInterrupted(page)
  await checkWithoutSound(await openPage(send, url, removeSpeakers))
} finally {
  send("Browser.close")
  await once(chromium, "exit")
  clearTimeout(deadline)
  server.close()
  await rm(profile, { recursive: true, force: true, maxRetries: 5 })
}
