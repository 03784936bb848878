#!/usr/bin/env node
// Compares the total on the board with every slap that the built page has sent to the speakers, in
// Chromium. The audio thread plays on between the page's looks, so a page test can't do this.
import assert from "node:assert/strict"
import { setTimeout as sleep } from "node:timers/promises"
import { inChromium } from "./helpers/chromium.mjs"
import { figure, isBuzzing, isOver, startBuzzing } from "./helpers/desk.mjs"
import { fallBehind } from "./helpers/interruptions.mjs"
import { findBlows, isSounding } from "./helpers/listening.mjs"

// Waits for the strip to rest, and returns the big figure.
async function expectAllCounted(page, what) {
  await page.until(isOver)
  await sleep(500)
  const [heard, total] = [findBlows(await page.read("heard")).length, await figure(page, ".total")]
  assert(heard > 0)
  assert.equal(total, heard, `${what}: ${heard} heard, ${total} in all`)
  console.log(`${what}: ${total} slaps were heard and counted in all.`)
  return figure(page, ".slaps .figure")
}

async function checkTune(page) {
  await startBuzzing(page, "A bit of Grieg")
  assert.equal(await expectAllCounted(page, "The tune"), 428)
}

// At this pitch, each twang has several slaps after the page's last look at it.
async function checkQuickTwangs(page) {
  await page.slide("Over the edge", 30)
  for (let i = 0; i < 30; i++) {
    await page.click("Twang")
    await sleep(i)
  }
  await page.until(isBuzzing)
  await expectAllCounted(page, "Thirty quick twangs")
}

// The blade buzzes for long enough to outlast `fallBehind`.
async function twangBlade(page) {
  await page.show()
  await page.click("Hacksaw blade")
  await page.click("Twang")
  await page.until(isSounding)
}

// The player ends that twang before the page has caught up. The audio thread's late answer has the
// slaps that are missing, whether it comes before that or after.
async function checkCutShortWhileBehind(page, other, answersFirst) {
  await twangBlade(page)
  await fallBehind(page, other)
  if (answersFirst) await page.read("speakers.resume().then(thaw)")
  await sleep(100)
  await page.click("Plastic ruler")
  await sleep(100)
  if (!answersFirst) await page.read("thaw()")
  const counted = await expectAllCounted(page, "A twang that was stopped while the page was behind")
  assert.equal(counted, await figure(page, ".total"))
}

async function checkTwangWhileBehind(page, other) {
  await twangBlade(page)
  await fallBehind(page, other)
  await page.read("thaw()")
  await page.click("Twang")
  assert.equal(await expectAllCounted(page, "A second twang while the page was behind"), 263)
}

// The answer comes only once a new twang has slapped, and those slaps aren't the first one's. The
// speakers stay asleep, so all that's heard is the first.
async function checkAnswerAfterNextTwang(page, other) {
  await twangBlade(page)
  await fallBehind(page, other)
  await page.read("speakers.resume = async () => {}")
  await page.click("Twang")
  await sleep(500)
  await page.read("thaw()")
  await page.click("Plastic ruler")
  await page.until(isOver)
  await sleep(500)
  const [heard, silent] = [findBlows(await page.read("heard")).length, await figure(page, ".slaps .figure")]
  assert(silent > 0)
  assert.equal(await figure(page, ".total"), heard + silent)
}

await inChromium(async open => {
  const other = await open()
  await checkTune(other)

  // Each has a page of its own, which would go on copying its sound if it were left open.
  for (const check of [
    checkQuickTwangs,
    page => checkCutShortWhileBehind(page, other, true),
    page => checkCutShortWhileBehind(page, other, false),
    page => checkTwangWhileBehind(page, other),
    page => checkAnswerAfterNextTwang(page, other),
  ]) {
    const page = await open()
    await check(page)
    await page.close()
  }
})
