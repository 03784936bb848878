#!/usr/bin/env node
// Breaks the sound off in Chromium while a take is being recorded or played. The deck then passes
// from the audio thread to the page, and back again.
import assert from "node:assert/strict"
import { setTimeout as sleep } from "node:timers/promises"
import { inChromium } from "./helpers/chromium.mjs"
import { breaks, fallBehind } from "./helpers/interruptions.mjs"
import { listenTo, listenToButton } from "./helpers/listening.mjs"
import { listed } from "./helpers/shelf.mjs"

async function breakOff(page, name) {
  await breaks[name].begin(page, page)
  await sleep(700)
  await breaks[name].end(page)
}

// It has a twang, a pause from about 0.6 s, and a second twang on another ruler from about 1.6 s.
async function recordAcrossBreak(page) {
  const { counted, added } = await listenTo(page, async () => {
    await page.click("Record")
    await page.click("Twang")
    await sleep(600)
    await page.click("Wooden ruler")
    await breakOff(page, "the switch")
    await sleep(200)
    await page.click("Twang")
    await sleep(1800)
    await page.click("Stop")
  })
  assert.equal(await listed(page), added, "a take that was recorded across a break")
  return { slaps: added, lastTwang: counted }
}

// The sound comes back within the take, so its end is heard.
async function checkBreak(page, take, name) {
  const { blows, counted, added } = await listenToButton(page, "Play take", async () => {
    await sleep(600)
    await breakOff(page, name)
  })
  const what = `A take with ${name}: ${blows.length} heard, ${added} counted`
  assert.deepEqual([added, counted], [take.slaps, take.lastTwang], what)
  assert(take.slaps - take.lastTwang < blows.length && blows.length <= added, what)
  console.log(`${what}.`)
}

// The audio thread gets into the second twang, while the page's last look is of the first.
async function answerLate(page, other) {
  await fallBehind(page, other)
  await page.read("thawedAt = Infinity; speakers.resume().then(thaw).then(() => thawedAt = heard.length)")

  // A twang would begin in silence until the answer has come, as it has once more samples follow.
  await page.until("heard.length > thawedAt + 480")
}

async function checkFrozen(page, other, take) {
  const { blows, counted, added } = await listenToButton(page, "Play take", () => answerLate(page, other))
  const what = `A take with a freeze: ${blows.length} heard, ${added} counted`
  assert.deepEqual([added, counted], [take.slaps, take.lastTwang], what)
  assert(blows.length <= added, what)
  console.log(`${what}.`)
}

// The player's twang gets the number that the take's second one had on the audio thread.
async function checkCutShortWhileBehind(page, other) {
  const { blows, counted, added } = await listenToButton(page, "Play take", async () => {
    await answerLate(page, other)
    await page.click("Twang")
  })
  assert.equal(added, blows.length, "a frozen take that's cut short still counts what was heard")

  // The click can come before the take's change of ruler, or on a busy machine just after it.
  const ruler = await page.read(`document.querySelector(".choices [aria-pressed=true]").textContent`)
  assert.equal(counted, { "Plastic ruler": 148, "Wooden ruler": 277 }[ruler])
}

await inChromium(async open => {
  const [other, page] = [await open(), await open()]
  const take = await recordAcrossBreak(page)
  for (const name of Object.keys(breaks)) await checkBreak(page, take, name)
  await checkFrozen(page, other, take)
  await checkCutShortWhileBehind(page, other)
})
