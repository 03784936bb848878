#!/usr/bin/env node
// Breaks the sound off in the middle of a twang, in Chromium, and brings it back. The strip then
// passes from the audio thread to the page and back again.
import assert from "node:assert/strict"
import { setTimeout as sleep } from "node:timers/promises"
import { inChromium } from "./helpers/chromium.mjs"
import { figure, isStill } from "./helpers/desk.mjs"
import { breaks, freeze, switchSound } from "./helpers/interruptions.mjs"
import { expectMatch, findBlows, isSounding, listenToButton } from "./helpers/listening.mjs"

// A hidden tab gets no frames, so the page doesn't see how far the audio thread has got.
async function checkSwitchedWhileHidden(page, other) {
  const { blows, counted } = await listenToButton(page, "Twang", async () => {
    await page.until(isSounding)
    await other.show()
    await sleep(1000)
    await switchSound(other, page, "on", "off")
    await switchSound(other, page, "off", "on")
    await page.show()
  })
  assert(counted > 100)
  assert.equal(blows.length, counted, "each slap is heard once")
}

// The slaps that have been heard and counted so far.
async function tally(page) {
  const heard = findBlows(await page.read("heard")).length
  return { heard, counted: await figure(page, ".slaps .figure") }
}

// The count never trails what's been heard. When the break is over the same twang is heard again,
// and what's heard after the break is counted after it.
async function checkBreak(page, tab, name) {
  const what = `After ${name}, ${tab === page ? "in view" : "while hidden"}`
  await page.click("Hacksaw blade")
  await page.read("heard.length = 0")
  await page.click("Twang")
  await page.until(isSounding)
  await tab.show()
  await sleep(tab === page ? 200 : 1500)
  await breaks[name].begin(page, tab)
  await sleep(100)
  await page.show()
  await sleep(700)
  const before = await tally(page)
  assert(before.heard <= before.counted, `${what}: ${before.heard} heard, ${before.counted} counted`)

  // Meanwhile, the twang goes on in silence.
  await page.until(`document.querySelector(".slaps .figure").textContent > ${before.heard}`)
  await breaks[name].end(page)
  await page.until(`heard.length > ${await page.read("heard.length")} + speakers.sampleRate / 2`)

  // Swapping the strip stops it, and keeps the count.
  await page.click("Plastic ruler")
  await page.until(isStill)
  await sleep(600)
  const after = await tally(page)
  const [heard, counted] = [after.heard - before.heard, after.counted - before.counted]
  assert(0 < heard && heard <= counted, `${what}: ${heard} more heard, ${counted} more counted`)
  console.log(`${what}: ${after.heard} slaps were heard, and ${after.counted} were counted.`)
}

// Wireless headphones can take this long to wake up.
async function checkTuneAfterStall(page) {
  await page.click("A bit of Grieg")
  await page.until(isSounding)
  await breaks["a stall"].begin(page)
  await sleep(700)
  await breaks["a stall"].end(page)
  await sleep(1000)
  await page.read("heard.length = 0")
  await sleep(1000)
  assert(findBlows(await page.read("heard")).length > 50, "the tune is heard again")
  await page.click("A bit of Grieg")
  await sleep(600)
}

async function checkFrozen(page) {
  await page.click("Twang")
  await page.until(isSounding)
  await freeze(page)
  await page.until(isStill)
  const counted = await figure(page, ".slaps .figure")
  await page.read("thaw()")
  await sleep(300)
  assert.equal(await figure(page, ".slaps .figure"), counted, "a late answer doesn't rewind the strip")
  await expectMatch(page, "Twang", "The twang after a freeze")
}

// The player doesn't wait for a frozen twang to end. Their next one is what wakes the speakers, which
// takes a moment.
async function checkTwangWhileFrozen(page) {
  await page.click("Twang")
  await page.until(isSounding)
  await freeze(page)
  await sleep(1300)
  await page.read(`{
    const resume = speakers.resume.bind(speakers)
    const pause = () => new Promise(wake => setTimeout(wake, 100))
    speakers.resume = () => pause().then(thaw).then(pause).then(resume)
  }`)
  await expectMatch(page, "Twang", "The twang that ends a freeze")
}

await inChromium(async open => {
  const [other, page] = [await open(), await open()]
  await checkSwitchedWhileHidden(page, other)
  for (const name of Object.keys(breaks)) {
    for (const tab of [page, other]) await checkBreak(page, tab, name)
  }
  await checkTuneAfterStall(page)
  await checkFrozen(page)
  await checkTwangWhileFrozen(page)
})
