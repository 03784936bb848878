#!/usr/bin/env node
// Breaks the sound off in Chromium while the audio thread isn't answering, so that the page can't
// learn how far the sound got.
import assert from "node:assert/strict"
import { setTimeout as sleep } from "node:timers/promises"
import { inChromium } from "./helpers/chromium.mjs"
import { figure } from "./helpers/desk.mjs"
import { breaks, fallBehind, holdMessages } from "./helpers/interruptions.mjs"
import { expectMatch, isSounding, listenToButton } from "./helpers/listening.mjs"

// A hidden tab gets no frames, so the page's last look is four seconds old.
async function checkFrozenWhileHidden(page, other) {
  await page.click("Hacksaw blade")
  const { blows, counted } = await listenToButton(page, "Twang", async () => {
    await page.until(isSounding)
    await fallBehind(page, other, { hiddenFor: 4000, shownFor: 1500 })
    await page.read(`speakers.resume().then(thaw)`)
  })
  const heard = blows.length
  assert.deepEqual([counted, await figure(page, ".total")], [263, 263])
  assert(heard <= counted, `After a freeze while hidden: ${heard} heard, ${counted} counted`)
  assert.equal((await expectMatch(page, "Twang", "The twang after that")).length, 263)
  assert.equal(await figure(page, ".total"), 526)
}

// What's heard before a break is the start of the twang, and what's heard after it is the end. So a
// slap is heard twice just when those add up to more than the twang has.
async function checkUnanswered(page, tab, name, isHeld) {
  const what = `After ${name} with no answer, ${tab === page ? "in view" : "while hidden"}`
  const { blows, counted } = await listenToButton(page, "Twang", async () => {
    await page.until(isSounding)
    await tab.show()
    await sleep(1200)
    await holdMessages(page, isHeld)
    await breaks[name].begin(page, tab)
    await page.show()
    await sleep(1300)
    await breaks[name].end(page)
    await page.read("thaw()")
  })
  const heard = blows.length
  assert.equal(counted, 148, `${what}: ${counted} counted`)
  assert(heard <= counted, `${what}: ${heard} heard, ${counted} counted`)
  console.log(`${what}: ${heard} slaps were heard, and ${counted} were counted.`)
}

await inChromium(async open => {
  const [other, page] = [await open(), await open()]
  await checkFrozenWhileHidden(page, other)
  await page.click("Plastic ruler")
  for (const name of Object.keys(breaks)) await checkUnanswered(page, other, name)
  await checkUnanswered(page, page, "a phone call", `speakers.state !== "running"`)
})
