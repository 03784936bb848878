#!/usr/bin/env node
// Listens to strips that are slid right in, in Chromium and in real time.
import assert from "node:assert/strict"
import { setTimeout as sleep } from "node:timers/promises"
import { inChromium } from "./helpers/chromium.mjs"
import { figure } from "./helpers/desk.mjs"
import { expectMatch, findBlows } from "./helpers/listening.mjs"

async function setUp(page, strip, overhang, hold) {
  await page.click(strip)
  await page.slide("Over the edge", overhang)
  await page.slide("Finger from the edge", hold)
}

// These slaps are too close to find one by one, and the twang can be over between two frames. So
// this goes by the total, and by how many cycles the blows go on for.
async function expectSqueak(page, slaps) {
  const total = await figure(page, ".total")
  await page.read("heard.length = 0")
  await page.click("Twang")
  await page.until(`Number(document.querySelector(".total").textContent.replace(/\\D/g, "")) >= ${total + slaps}`)
  await sleep(500)
  assert.equal(await figure(page, ".slaps .figure"), slaps)
  assert.equal(await figure(page, ".total"), total + slaps)

  // The last click trails its blow by up to 30 samples, and findBlows looks at one sample in 31.
  const hertz = await figure(page, ".pitch .figure")
  const blows = findBlows(await page.read("heard"))
  const [heard, expected] = [blows.at(-1) - blows[0], (slaps - 1) * 48000 / hertz]
  assert(Math.abs(heard - expected) <= 31, `It squeaked for ${heard} samples, and not ${expected}`)
  console.log(`${hertz} Hz: ${slaps} slaps took ${heard} samples.`)
}

await inChromium(async open => {
  const page = await open()
  await setUp(page, "Plastic ruler", 15, 24)
  assert.equal((await expectMatch(page, "Twang", "15 mm")).length, 535)
  await setUp(page, "Wooden ruler", 5, 60)
  await expectMatch(page, "Twang", "5 mm, with the finger far back")
  await setUp(page, "Plastic ruler", 5, 4)
  await expectSqueak(page, 799)
  await setUp(page, "Wooden ruler", 5, 4)
  await expectSqueak(page, 805)
})
