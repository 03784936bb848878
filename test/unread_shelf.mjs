#!/usr/bin/env node
// Opens the page in Chromium while that refuses to read its storage, which a page test can't do.
import assert from "node:assert/strict"
import { setTimeout as sleep } from "node:timers/promises"
import { inChromium, removeSpeakers } from "./chromium.mjs"
import { shelfShown } from "./shelf.mjs"

// This runs in the page before its own script does. It refuses until `allow`, even after a reload.
function refuseToOpen() {
  const open = IDBFactory.prototype.open
  IDBFactory.prototype.open = function (...request) {
    if (!sessionStorage.isAllowed) throw new DOMException("No.", "UnknownError")
    return open.apply(this, request)
  }
}

const refusing = refuse => `() => { (${removeSpeakers})(); (${refuse})() }`
const allow = page => page.read(`sessionStorage.isAllowed = true`)
const names = async page => (await shelfShown(page)).map(take => take.split(":")[0])

// What the shelf says besides its takes, once it has anything to show.
async function notices(page) {
  await page.until(`document.querySelector(".shelf > :is(p, ul)")`)
  return page.read(`[...document.querySelectorAll(".shelf > p")].map(notice => notice.textContent)`)
}

const empty = "No takes yet. Press Record, twang the strip, and press Stop."
const unread = "This page couldn't read the shelf, so takes may be missing. Reloading may bring them back."

// A change is on disk a moment after it shows.
const stored = () => sleep(500)

async function recordTake(page) {
  const before = (await names(page)).length
  await page.click("Record")
  await page.click("Twang")
  await page.until(`document.querySelector(".blur")`)
  await page.click("Stop")
  await page.until(`document.querySelectorAll(".shelf .facts").length > ${before}`)
  await stored()
}

async function checkThirdTake(open) {
  const first = await open(removeSpeakers)
  assert.deepEqual(await notices(first), [empty])
  await recordTake(first)
  await recordTake(first)
  const page = await open(refusing(refuseToOpen))
  assert.deepEqual(await notices(page), [unread])
  await allow(page)
  await recordTake(page)
  await page.reload()
  assert.deepEqual(await notices(page), [])
  assert.equal((await names(page)).length, 3)
}

await inChromium(checkThirdTake)
