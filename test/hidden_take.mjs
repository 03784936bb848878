#!/usr/bin/env node
// Ends a take or a recording in Chromium, in a tab that's hidden and so gets no frames.
import assert from "node:assert/strict"
import { setTimeout as sleep } from "node:timers/promises"
import { inChromium } from "./helpers/chromium.mjs"
import { figure, isOver, isStill, startBuzzing } from "./helpers/desk.mjs"
import { switchSound } from "./helpers/interruptions.mjs"
import { expectMatch, findBlows } from "./helpers/listening.mjs"
import { deleteNewest, listed, shelfShown, startRecording } from "./helpers/shelf.mjs"

async function recordThreeTwangs(page) {
  await startRecording(page)
  for (let again = 0; again < 2; again++) {
    await page.until(isStill)
    await startBuzzing(page)
  }
  await page.until(isStill)
  await page.click("Stop")
  await page.until(`document.querySelector(".facts")`)
  assert.equal(await listed(page), 444)
  await sleep(500)
}

// Returns how many slaps were heard, which have to be just those that the total has grown by.
async function playAndDelete(page, other) {
  const before = await figure(page, ".total")
  await page.read("heard.length = 0")
  await page.click("Play take")
  await sleep(1000)
  await other.show()
  await deleteNewest(other)
  await sleep(2000)
  const stopped = await page.read("heard.length")
  await sleep(1000)
  await page.show()
  await sleep(500)
  const blows = findBlows(await page.read("heard"))
  assert.equal(blows.filter(at => at >= stopped).length, 0, "slaps over two seconds after the delete")
  assert.equal(await figure(page, ".total") - before, blows.length)
  return blows.length
}

async function checkDeleted(page, other) {
  await recordThreeTwangs(page)
  const heard = await playAndDelete(page, other)
  assert(0 < heard && heard < 200, `${heard} slaps were heard`)
  assert.equal((await expectMatch(page, "Twang", "The twang after that")).length, 148)
}

// The button is pressed by a script, which stands for a press just after the tab's last frame.
async function checkEndedBy(page, other, button) {
  const before = await shelfShown(other)
  await startRecording(page)
  await other.show()
  await page.read(`[...document.querySelectorAll("button")]
    .find(button => button.textContent === "${button}").click()`)
  await other.until(`document.querySelectorAll(".facts").length > ${before.length}`)
  await page.show()
  await page.until(isOver)
  for (const tab of [page, other]) assert.deepEqual((await shelfShown(tab)).slice(1), before, button)
}

await inChromium(async open => {
  const [other, page] = [await open(), await open()]
  await checkDeleted(page, other)
  for (const [from, to] of [["on", "off"], ["off", "on"]]) {
    await switchSound(page, page, from, to)
    for (const button of ["Stop", "Play take"]) await checkEndedBy(page, other, button)
  }
})
