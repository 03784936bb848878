#!/usr/bin/env node
// Records the tune in Chromium with the sound on, and listens to it being played back.
import assert from "node:assert/strict"
import { setTimeout as sleep } from "node:timers/promises"
import { figure, inChromium } from "./helpers/chromium.mjs"
import { listed, listenTo, playTake, shownFragment } from "./helpers/shelf.mjs"

async function recordTune(page) {
  const performed = await listenTo(page, async () => {
    await page.click("Record")
    await page.click("A bit of Grieg")
    await page.until(`document.querySelector(".blur")`)
    await page.until(`!document.querySelector(".blur, .tricks [aria-pressed=true]")`)
    await page.click("Stop")
  })
  assert(performed.blows.length > 1000)
  assert.equal(await listed(page), performed.blows.length, "the take lists the slaps that were heard")
  assert.equal(performed.added, performed.blows.length)
  return performed
}

async function expectSame(page, performed, what, meanwhile) {
  assert.deepEqual(await playTake(page, meanwhile), performed, what)
  assert.equal(await figure(page, ".slaps .figure"), 428)
  console.log(`${what}: ${performed.added} slaps were counted, and each was heard at its own sample.`)
}

await inChromium(async open => {
  const [other, page] = [await open(), await open()]
  const performed = await recordTune(page)
  await expectSame(page, performed, "With the tab hidden in the middle", async () => {
    await sleep(2000)
    await other.show()
    await sleep(3000)
    await page.show()
  })

  // Here Play take is the first click, which also has to wake the speakers.
  const fragment = await shownFragment(page)
  await inChromium(async openElsewhere =>
    expectSame(await openElsewhere(undefined, fragment), performed, "From a link"))
})
