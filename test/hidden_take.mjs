#!/usr/bin/env node
// Deletes a take in Chromium while a hidden tab is playing it aloud.
import assert from "node:assert/strict"
import { setTimeout as sleep } from "node:timers/promises"
import { expectMatch, figure, findBlows, inChromium } from "./chromium.mjs"
import { deleteNewest, listed } from "./shelf.mjs"

async function recordThreeTwangs(page) {
  await page.click("Record")
  for (let i = 0; i < 3; i++) {
    await page.click("Twang")
    await page.until(`document.querySelector(".blur")`)
    await page.until(`!document.querySelector(".blur")`)
  }
  await page.click("Stop")
  await page.until(`document.querySelector(".facts")`)
  assert.equal(await listed(page), 444)
  await sleep(500)
}

// Returns how many slaps were heard, which have to be just those that the total has grown by.
async function playAndDelete(page, other, milliseconds) {
  const before = await figure(page, ".total")
  await page.read("heard.length = 0")
  await page.click("Play take")
  await sleep(milliseconds)
  await other.show()
  await deleteNewest(other)
  await sleep(2000)
  const stopped = await page.read("heard.length")
  await sleep(1000)
  await page.show()
  await sleep(500)
  const blows = findBlows(await page.read("heard"))
  assert.equal(blows.filter(at => at >= stopped).length, 0, "slaps over two seconds after the delete")
  assert.equal(await figure(page, ".total") - before, blows.length)
  return blows.length
}

await inChromium(async open => {
  const [other, page] = [await open(), await open()]
  await recordThreeTwangs(page)
  const heard = await playAndDelete(page, other, 1000)
  assert(0 < heard && heard < 200, `${heard} slaps were heard`)
  assert.equal((await expectMatch(page, "Twang", "The twang after that")).length, 148)
})
