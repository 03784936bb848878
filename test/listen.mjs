#!/usr/bin/env node
// Plays the built page in Chromium, in real time, and records what it sends to the speakers. A page
// test can't do this, because its clock is simulated and the audio thread's isn't.
import assert from "node:assert/strict"
import { inChromium, removeSpeakers } from "./helpers/chromium.mjs"
import { figure } from "./helpers/desk.mjs"
import { expectMatch, listenToButton } from "./helpers/listening.mjs"

// A slap is a sharp corner in the wave, far sharper than any in the few milliseconds before it.
function countSlaps(samples) {
  const peaks = []
  for (let i = 2; i < samples.length; i++) {
    const corner = Math.abs(samples[i] - 2 * samples[i - 1] + samples[i - 2])
    peaks[Math.floor(i / 48)] = Math.max(peaks[Math.floor(i / 48)] ?? 0, corner)
  }
  let count = 0, last = 0
  for (let i = 4; i < peaks.length; i++) {
    if (i > last + 4 && peaks[i] > Math.max(1e-4, 2 * Math.max(...peaks.slice(i - 4, i)))) {
      count += 1
      last = i
    }
  }
  return count
}

async function twang(page, meanwhile) {
  const { counted, samples } = await listenToButton(page, "Twang", meanwhile)
  return { counted, heard: countSlaps(samples) }
}

async function checkAloud(page) {
  const first = await twang(page)
  assert(first.counted > 100)
  assert.equal(first.heard, first.counted, "every slap of the very first twang is heard")

  const muted = await twang(page, () => page.click("Sound is on"))
  assert.equal(muted.counted, first.counted, "the count carries on when the sound goes off")
  assert(muted.heard < muted.counted)
  assert.deepEqual(await twang(page), { counted: first.counted, heard: 0 })

  const unmuted = await twang(page, () => page.click("Sound is off"))
  assert.equal(unmuted.counted, first.counted, "the count carries on when the sound comes back")
  assert.deepEqual(await twang(page), first)
  console.log(`${first.heard} slaps were heard, and ${first.counted} were counted.`)
}

async function checkHighPitches(page) {
  await page.click("Hacksaw blade")
  await expectMatch(page, "The wobble", "The hacksaw blade's wobble")

  await page.click("Wooden ruler")
  await page.slide("Over the edge", 30.0123)
  await page.slide("Finger from the edge", 4)
  const blows = await expectMatch(page, "Twang", "A buzz of 1,500 Hz")

  // The audio thread kept that length exactly.
  const overhang = await page.read(`document.querySelector(".strip[data-overhang]").dataset.overhang`)
  assert(Math.abs(overhang - 30.0123) < 1e-9, `The strip reaches to ${overhang} mm`)

  // This also fails if the browser plays the samples at another rate than they were made for.
  const seconds = (blows.at(-1) - blows[0]) / await page.read("speakers.sampleRate")
  const [heard, shown] = [(blows.length - 1) / seconds, await figure(page, ".pitch .figure")]
  assert(shown > 1400 && Math.abs(heard - shown) < 1, `${heard} Hz was heard, and ${shown} Hz shown`)

  await page.slide("Putty's weight", 5)
  await expectMatch(page, "The swoop", "A swoop with putty")
}

// A phone does this for a call. The twang then ends in silence, and the audio thread mustn't play the
// rest of it later.
async function checkInterrupted(page) {
  await listenToButton(page, "Twang", () => page.read("speakers.suspend()"))

  // A slow message gives the audio thread time to play that twang, if it still has it.
  await page.read(`{
    const post = MessagePort.prototype.postMessage
    MessagePort.prototype.postMessage = function (...message) {
      setTimeout(() => post.apply(this, message), 50)
    }
  }`)
  await expectMatch(page, "Twang", "The twang after an interruption")
}

async function checkWithoutSound(page) {
  await page.until(`document.body.textContent.includes("you can only watch")`)
  assert((await twang(page)).counted > 100)
}

await inChromium(async open => {
  const page = await open()
  await checkAloud(page)
  await checkHighPitches(page)
  await checkInterrupted(page)
  await checkWithoutSound(await open(removeSpeakers))
})
