#!/usr/bin/env node
// Opens the page in Chromium while that refuses to read its storage, which a page test can't do.
import assert from "node:assert/strict"
import { setTimeout as sleep } from "node:timers/promises"
import { inChromium, removeSpeakers } from "./helpers/chromium.mjs"
import { isStill } from "./helpers/desk.mjs"
import { deleteNewest, shelfShown, shownFragment, startRecording } from "./helpers/shelf.mjs"

// These run in the page before its own script does. They refuse until `allow`, which outlasts a reload.
function refuseToOpen() {
  const open = IDBFactory.prototype.open
  IDBFactory.prototype.open = function (...request) {
    if (!sessionStorage.isAllowed) throw new DOMException("No.", "UnknownError")
    return open.apply(this, request)
  }
}

function refuseToRead() {
  const transaction = IDBDatabase.prototype.transaction
  IDBDatabase.prototype.transaction = function (stores, mode, options) {
    const begun = transaction.call(this, stores, mode, options)
    if (!sessionStorage.isAllowed && mode !== "readwrite") queueMicrotask(() => begun.abort())
    return begun
  }
}

const refusing = refuse => `() => { (${removeSpeakers})(); (${refuse})() }`
const allow = page => page.read(`sessionStorage.isAllowed = true`)
const names = async page => (await shelfShown(page)).map(take => take.split(":")[0])

// What the shelf says besides its takes, once it has anything to show.
async function notices(page) {
  await page.until(`document.querySelector(".shelf > :is(p, ul)")`)
  return page.read(`[...document.querySelectorAll(".shelf > p")].map(notice => notice.textContent)`)
}

const empty = "No takes yet. Press Record, twang the strip, and press Stop."
const unread = "This page couldn't read the shelf, so takes may be missing. Reloading may bring them back."

// A change is on disk a moment after it shows, and until then the page objects to being left.
async function stored(page) {
  await sleep(200)
  await page.until(`dispatchEvent(new Event("beforeunload", { cancelable: true }))`)
}

async function recordTake(page, meanwhile = async () => {}) {
  const before = (await names(page)).length
  await startRecording(page)
  await meanwhile()
  await page.click("Stop")
  await page.until(`document.querySelectorAll(".shelf .facts").length > ${before}`)
  await stored(page)
}

async function checkThirdTake(open) {
  const first = await open(removeSpeakers)
  assert.deepEqual(await notices(first), [empty])
  await recordTake(first)
  await recordTake(first)
  const page = await open(refusing(refuseToOpen))
  assert.deepEqual(await notices(page), [unread])
  await allow(page)
  await recordTake(page)
  await page.reload()
  assert.deepEqual(await notices(page), [])
  assert.equal((await names(page)).length, 3)
}

async function rename(page, name) {
  await page.click("Rename")
  await page.until(`document.querySelector("dialog input")`)
  await page.read(`document.querySelector("dialog input").select()`)
  await page.command("Input.insertText", { text: name })
  await page.click("Save")
  await stored(page)
}

async function keep(page) {
  await page.click("Keep")
  await stored(page)
}

// Each is done on a page that couldn't read "Mine" or the older "Take 1", and was sent "Mine" under
// its old name. It gives the names that a reload has to show.
const changes = [
  [recordTake, ["Take 1", "Mine", "Take 1"]],
  [async page => { await recordTake(page); await deleteNewest(page); await stored(page) }, ["Mine", "Take 1"]],
  [keep, ["Mine", "Take 1"]],
]

// The page never says that there are no takes, and changes none that it hasn't read.
async function checkChange(open, refuse, change, expected) {
  const first = await open(removeSpeakers)
  await recordTake(first)
  await recordTake(first)
  const fragment = await shownFragment(first)
  await rename(first, "Mine")
  await first.close()

  const page = await open(refusing(refuse), fragment)
  assert.deepEqual(await notices(page), [unread])
  await allow(page)
  await change(page)
  assert.deepEqual(await notices(page), [unread])
  await page.reload()
  assert.deepEqual([await notices(page), await names(page)], [[], expected])

  // A take that was kept twice is still just one take.
  await deleteNewest(page)
  await stored(page)
  await page.reload()
  assert.deepEqual([await notices(page), await names(page)], [[], expected.slice(1)])
}

// The shelf was empty when it was read, but can't be read again once another tab has added to it.
async function checkRefusedLater(open) {
  const page = await open(refusing(refuseToRead))
  await allow(page)
  await page.reload()
  assert.deepEqual(await notices(page), [empty])
  await page.read(`sessionStorage.clear()`)
  await recordTake(await open(removeSpeakers))
  await page.until(`document.querySelector(".shelf .warning")`)
  assert.deepEqual(await notices(page), [unread])
}

// The take is stored twice, so its new name has to reach the copy that's listed.
async function checkRenamedAfterKeep(open) {
  const first = await open(removeSpeakers)
  await recordTake(first, () => first.until(isStill))
  const page = await open(refusing(refuseToOpen), await shownFragment(first))
  assert.deepEqual(await notices(page), [unread])
  await allow(page)
  await keep(page)
  await page.reload()
  assert.deepEqual([await notices(page), await names(page)], [[], ["Take 1"]])
  await rename(page, "Boing")
  await page.reload()
  assert.deepEqual([await notices(page), await shelfShown(page)], [[], ["Boing: 3.9 s · 148 slaps"]])
}

await inChromium(checkThirdTake)
await inChromium(checkRenamedAfterKeep)
await inChromium(checkRefusedLater)
for (const [change, expected] of changes) {
  for (const refuse of [refuseToOpen, refuseToRead]) {
    await inChromium(open => checkChange(open, refuse, change, expected))
  }
}
