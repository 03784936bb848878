#!/usr/bin/env node
// Pulls the tip on a page that has only just been opened, when Chromium allows it no sound yet.
import assert from "node:assert/strict"
import { setTimeout as sleep } from "node:timers/promises"
import { figure, inChromium, removeSpeakers } from "./chromium.mjs"
import { switchSound } from "./interruptions.mjs"
import { onScreen, openPhone, touch } from "./phone.mjs"
import { listenTo } from "./shelf.mjs"

const isBuzzing = `!!document.querySelector(".blur")`
const isBent = `document.querySelector(".mode").textContent === "Ready to let go"`

async function pullTip(page, pixels) {
  const finger = await touch(page, await onScreen(page, 115, 0))
  await finger.move(0, pixels)
  return finger
}

async function letGo(page, finger) {
  await finger.lift()
  await page.until(isBuzzing)
}

async function checkFirstPulls(open) {
  const page = await openPhone(open, 390, 800)
  const first = await listenTo(page, async () => {
    const finger = await pullTip(page, 80)
    await sleep(1000)
    assert.deepEqual([await page.read(isBent), await figure(page, ".total")], [true, 0], "bent, with no slaps")
    await letGo(page, finger)
  })
  assert.deepEqual([first.blows.length, first.added], [152, 152])
  assert.equal(await figure(page, ".pitch .figure"), 38.2)

  const second = await listenTo(page, async () => {
    const finger = await pullTip(page, 80)
    await page.until(isBuzzing)
    await finger.move(-50, 0)
    await finger.lift()
  })
  assert(second.added > 152 && await figure(page, ".amount") < 70, "the same stroke slides it in")
  assert.equal(second.blows.length, second.added)
  await page.close()
}

async function checkMouse(open) {
  const page = await open()
  const mouse = (type, at) => page.command("Input.dispatchMouseEvent", { type, ...at, button: "left" })
  const { blows, added } = await listenTo(page, async () => {
    await mouse("mousePressed", await onScreen(page, 115, 0))
    await mouse("mouseMoved", await onScreen(page, 115, 80))
    await page.until(isBuzzing)
  })
  assert.deepEqual([blows.length, added], [152, 152])
  await page.close()
}

async function checkSlipsInSilence(open) {
  const withoutSound = await openPhone(open, 390, 800, removeSpeakers)
  await pullTip(withoutSound, 80)
  await withoutSound.until(isBuzzing)

  const [other, switchedOff] = [await open(), await openPhone(open, 390, 800)]
  await other.show()
  await switchSound(other, switchedOff, "on", "off")
  await switchedOff.show()
  await pullTip(switchedOff, 80)
  await switchedOff.until(isBuzzing)
}

await inChromium(async open => {
  await checkFirstPulls(open)
  await checkMouse(open)
  await checkSlipsInSilence(open)
})
