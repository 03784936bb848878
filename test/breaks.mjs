#!/usr/bin/env node
// Breaks the sound off in the middle of a twang, in Chromium, and brings it back. The strip then
// passes from the audio thread to the page and back again.
import assert from "node:assert/strict"
import { setTimeout as sleep } from "node:timers/promises"
import { findBlows, inChromium, record } from "./chromium.mjs"

const isSounding = `heard.slice(-4800).some(sample => Math.abs(sample) > 0.02)`

// Presses the switch in one tab, and waits for the page to hear of it.
async function switchSound(tab, page, from, to) {
  await tab.click(`Sound is ${from}`)
  await page.until(`document.body.textContent.includes("Sound is ${to}")`)
}

// A hidden tab gets no frames, so the page doesn't see how far the audio thread has got.
async function checkSwitchedWhileHidden(page, other) {
  const { counted, samples } = await record(page, "Twang", async () => {
    await page.until(isSounding)
    await other.show()
    await sleep(1000)
    await switchSound(other, page, "on", "off")
    await switchSound(other, page, "off", "on")
    await page.show()
  })
  assert(counted > 100)
  assert.equal(findBlows(samples).length, counted, "each slap is heard once")
}

await inChromium(async open => {
  const [other, page] = [await open(), await open()]
  await checkSwitchedWhileHidden(page, other)
})
