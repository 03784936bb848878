#!/usr/bin/env node
// Records the tune in Chromium with the sound on, and listens to it being played back.
import assert from "node:assert/strict"
import { setTimeout as sleep } from "node:timers/promises"
import { inChromium } from "./helpers/chromium.mjs"
import { isOver, startBuzzing } from "./helpers/desk.mjs"
import { listenTo, listenToButton } from "./helpers/listening.mjs"
import { listed, shownFragment } from "./helpers/shelf.mjs"

async function recordTune(page) {
  const performed = await listenTo(page, async () => {
    await page.click("Record")
    await startBuzzing(page, "A bit of Grieg")
    await page.until(isOver)
    await page.click("Stop")
  })
  assert(performed.blows.length > 1000)
  assert.equal(await listed(page), performed.blows.length, "the take lists the slaps that were heard")
  assert.equal(performed.added, performed.blows.length)
  return performed
}

async function expectSame(page, performed, what, meanwhile) {
  const { blows, counted, added } = await listenToButton(page, "Play take", meanwhile)
  assert.deepEqual([blows, added], [performed.blows, performed.added], what)
  assert.equal(counted, 428)
  console.log(`${what}: ${performed.added} slaps were counted, and each was heard at its own sample.`)
}

await inChromium(async open => {
  const [other, page] = [await open(), await open()]
  const performed = await recordTune(page)
  await expectSame(page, performed, "With the tab hidden in the middle", async () => {
    await sleep(2000)
    await other.show()
    await sleep(3000)
    await page.show()
  })

  // Here Play take is the first click, which also has to wake the speakers.
  const fragment = await shownFragment(page)
  await inChromium(async openElsewhere =>
    expectSame(await openElsewhere(undefined, fragment), performed, "From a link"))
})
