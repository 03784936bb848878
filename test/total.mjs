#!/usr/bin/env node
// Compares the total on the board with every slap that the built page has sent to the speakers, in
// Chromium. The audio thread plays on between the page's looks, so a page test can't do this.
import assert from "node:assert/strict"
import { setTimeout as sleep } from "node:timers/promises"
import { figure, findBlows, inChromium } from "./chromium.mjs"

// Waits for the strip to rest, and returns the big figure.
async function expectAllCounted(page, what) {
  await page.until(`!document.querySelector(".blur, .tricks [aria-pressed=true]")`)
  await sleep(500)
  const [heard, total] = [findBlows(await page.read("heard")).length, await figure(page, ".total")]
  assert(heard > 0)
  assert.equal(total, heard, `${what}: ${heard} heard, ${total} in all`)
  console.log(`${what}: ${total} slaps were heard and counted in all.`)
  return figure(page, ".slaps .figure")
}

async function checkTune(page) {
  await page.click("A bit of Grieg")
  await page.until(`document.querySelector(".blur")`)
  assert.equal(await expectAllCounted(page, "The tune"), 428)
}

// At this pitch, each twang has several slaps after the page's last look at it.
async function checkQuickTwangs(page) {
  await page.slide("Over the edge", 30)
  for (let i = 0; i < 30; i++) {
    await page.click("Twang")
    await sleep(i)
  }
  await page.until(`document.querySelector(".blur")`)
  await expectAllCounted(page, "Thirty quick twangs")
}

await inChromium(async open => {
  await checkTune(await open())
  await checkQuickTwangs(await open())
})
