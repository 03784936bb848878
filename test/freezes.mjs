#!/usr/bin/env node
// Breaks the sound off in Chromium while the audio thread isn't answering, so that the page can't
// learn how far the sound got.
import assert from "node:assert/strict"
import { setTimeout as sleep } from "node:timers/promises"
import { expectMatch, findBlows, freeze, inChromium, isSounding, record } from "./chromium.mjs"

// A hidden tab gets no frames, so the page's last look is four seconds old.
async function checkFrozenWhileHidden(page, other) {
  await page.click("Hacksaw blade")
  const { counted, samples } = await record(page, "Twang", async () => {
    await page.until(isSounding)
    await other.show()
    await sleep(4000)
    await freeze(page)
    await page.show()
    await sleep(1500)
    await page.read(`speakers.resume().then(thaw)`)
  })
  const heard = findBlows(samples).length
  assert.equal(counted, 263)
  assert(heard <= counted, `After a freeze while hidden: ${heard} heard, ${counted} counted`)
  assert.equal((await expectMatch(page, "Twang", "The twang after that")).length, 263)
}

await inChromium(async open => {
  const [other, page] = [await open(), await open()]
  await checkFrozenWhileHidden(page, other)
})
