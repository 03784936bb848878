#!/usr/bin/env node
// Lets recordings reach 30 seconds in hidden tabs, in Chromium with the sound on. Each check takes
// that long, so they run at the same time, each in a browser of its own.
import assert from "node:assert/strict"
import { setTimeout as sleep } from "node:timers/promises"
import { inChromium } from "./helpers/chromium.mjs"
import { figure, isStill } from "./helpers/desk.mjs"
import { switchSound } from "./helpers/interruptions.mjs"
import { shelfShown, startRecording } from "./helpers/shelf.mjs"

const oneTwang = "Take 1: 3.9 s · 148 slaps"

async function recordUnseen(open) {
  const [other, page] = [await open(), await open()]
  await page.show()
  await startRecording(page)
  await sleep(2000)
  await other.show()
  await sleep(31_000)
  assert.deepEqual(await shelfShown(other), [oneTwang], "33 seconds after the twang")
  return { other, page }
}

async function checkClosedUnseen(open) {
  const { other, page } = await recordUnseen(open)
  await page.close()
  await other.reload()
  await other.until(`document.querySelector(".facts")`)
  assert.deepEqual(await shelfShown(other), [oneTwang])
}

async function checkGoingBack(open) {
  const { page } = await recordUnseen(open)
  await page.show()
  await sleep(1000)
  assert.equal(await page.read(`document.querySelector(".recorder button").textContent`), "Record")
  assert.equal(await figure(page, ".total"), 148)
  assert.deepEqual(await shelfShown(page), [oneTwang])
}

// Each is on another strip, and is doing something else when its tab is hidden.
const performances = {
  "Wooden ruler": page => page.until(isStill),
  "Spoon": page => page.click("A bit of Grieg"),
  "Hacksaw blade": page => page.slide("Over the edge", 200),
}

// Every one of them has to be kept once, with the slaps that its own tab counted.
async function checkSeveralAtOnce(open) {
  const pages = []
  for (const [strip, perform] of Object.entries(performances)) {
    const page = await open()
    await page.click(strip)
    await page.show()
    await startRecording(page)
    await perform(page)
    pages.push(page)
  }
  const other = await open()
  await switchSound(other, pages[0], "on", "off")
  await switchSound(other, pages[0], "off", "on")
  await sleep(32_000)
  const kept = await shelfShown(other)
  const totals = []
  for (const page of pages) {
    await page.show()
    await sleep(300)
    totals.push(await figure(page, ".total"))
    assert.deepEqual(await shelfShown(page), kept)
  }
  const slaps = kept.map(take => Number(take.split("·")[1].replace(/\D/g, "")))
  assert.deepEqual(slaps.sort(), totals.sort())
}

const checks = [checkClosedUnseen, checkGoingBack, checkSeveralAtOnce].map(inChromium)

// Every browser is closed before a failure ends the script.
await Promise.allSettled(checks)
await Promise.all(checks)
