#!/usr/bin/env node
// Pulls the tip on a page that has only just been opened, when Chromium allows it no sound yet.
import assert from "node:assert/strict"
import { setTimeout as sleep } from "node:timers/promises"
import { inChromium, removeSpeakers } from "./helpers/chromium.mjs"
import { figure, isBuzzing } from "./helpers/desk.mjs"
import { switchSound } from "./helpers/interruptions.mjs"
import { isSounding, listenTo } from "./helpers/listening.mjs"
import { onScreen, openPhone, touch } from "./helpers/phone.mjs"

const isBent = `document.querySelector(".mode").textContent === "Ready to let go"`

async function pullTip(page, pixels) {
  const finger = await touch(page, await onScreen(page, 115, 0))
  await finger.move(0, pixels)
  return finger
}

async function letGo(page, finger) {
  await finger.lift()
  await page.until(isBuzzing)
}

async function checkFirstPulls(open) {
  const page = await openPhone(open, 390, 800)
  const first = await listenTo(page, async () => {
    const finger = await pullTip(page, 80)
    await sleep(1000)
    assert.deepEqual([await page.read(isBent), await figure(page, ".total")], [true, 0], "bent, with no slaps")
    await letGo(page, finger)
  })
  assert.deepEqual([first.blows.length, first.added], [152, 152])
  assert.equal(await figure(page, ".pitch .figure"), 38.2)

  const second = await listenTo(page, async () => {
    const finger = await pullTip(page, 80)
    await page.until(isBuzzing)
    await finger.move(-50, 0)
    await finger.lift()
  })
  assert(second.added > 152 && await figure(page, ".amount") < 70, "the same stroke slides it in")
  assert.equal(second.blows.length, second.added)
  await page.close()
}

async function pullWith(page, pointerType) {
  const send = async (type, y) => page.command("Input.dispatchMouseEvent",
    { type, ...await onScreen(page, 115, y), button: "left", pointerType })
  await send("mousePressed", 0)
  await send("mouseMoved", 80)
  return { lift: () => send("mouseReleased", 80) }
}

// Each way to begin returns whatever is still pressed.
const openings = {
  "A pull that goes on into a slide": async page => {
    const finger = await pullTip(page, 60)
    await finger.move(-60, 0)
    return finger
  },
  "A lift": page => pullTip(page, -90),
  "A gentle pull": page => pullTip(page, 20),
  "A tap": page => pullTip(page, 0),
  "A pen's pull": page => pullWith(page, "pen"),
  // A finger that has scrolled doesn't count as having lifted.
  "A pull after a scroll": async page => {
    const finger = await touch(page, await onScreen(page, 200, -60))
    await finger.move(0, 60)
    await finger.lift()
    return pullTip(page, 80)
  },
  "A pull after one that was interrupted": async page => {
    await (await pullTip(page, 80)).cancel()
    return pullTip(page, 80)
  },
  "A pull after the hand has been dragged": async page => {
    const finger = await touch(page, await onScreen(page, -60, -45))
    await finger.move(-20, 0)
    await finger.lift()
    return pullTip(page, 80)
  },
}

// However a newcomer begins, they hear every slap that's counted.
async function checkHeard(open, name) {
  const page = await openPhone(open, 390, 800)
  const { blows, added } = await listenTo(page, async () => {
    const finger = await openings[name](page)
    await sleep(700)
    await letGo(page, finger)
    await page.until(isSounding)
    await sleep(200)
    await page.click("Spoon")
  })
  assert(added > 0 && blows.length === added, `${name}: ${blows.length} heard, ${added} counted`)
  await page.close()
}

async function checkMouse(open) {
  const page = await open()
  const { blows, added } = await listenTo(page, async () => {
    await pullWith(page, "mouse")
    await page.until(isBuzzing)
  })
  assert.deepEqual([blows.length, added], [152, 152])
  await page.close()
}

async function checkSlipsInSilence(open) {
  const withoutSound = await openPhone(open, 390, 800, removeSpeakers)
  await pullTip(withoutSound, 80)
  await withoutSound.until(isBuzzing)

  const [other, switchedOff] = [await open(), await openPhone(open, 390, 800)]
  await other.show()
  await switchSound(other, switchedOff, "on", "off")
  await switchedOff.show()
  await pullTip(switchedOff, 80)
  await switchedOff.until(isBuzzing)
}

await inChromium(async open => {
  await checkFirstPulls(open)
  for (const name of Object.keys(openings)) await checkHeard(open, name)
  await checkMouse(open)
  await checkSlipsInSilence(open)
})
