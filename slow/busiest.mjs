#!/usr/bin/env node
// Records the longest, busiest take in Chromium, in real time with the sound on, and plays its link
// in another browser. That takes over a minute, so the gate leaves it out. README.md says how to run it.
import assert from "node:assert/strict"
import { setTimeout as sleep } from "node:timers/promises"
import { inChromium } from "../test/helpers/chromium.mjs"
import { listenTo, listenToButton } from "../test/helpers/listening.mjs"
import { listed, shownFragment } from "../test/helpers/shelf.mjs"

// This runs in the page. It slides the strip and moves the finger every few milliseconds, which is
// more often than a pointer would, and twangs each second, until the recording ends by itself.
function playWildly() {
  const set = (label, value) => {
    const slider = document.querySelector(`input[aria-label="${label}"]`)
    slider.value = value
    slider.dispatchEvent(new Event("input", { bubbles: true }))
  }
  const start = performance.now()
  let twangs = 0
  const timer = setInterval(() => {
    const seconds = (performance.now() - start) / 1000
    if (!document.querySelector(".recorder.on")) return clearInterval(timer)
    set("Over the edge", 100 + 60 * Math.sin(5 * seconds))
    set("Finger from the edge", 30 + 20 * Math.sin(3 * seconds))
    if (seconds >= twangs && twangs++ < 30) document.querySelector(".twang").click()
  })
}

// The page does nothing else while it counts a take's slaps.
const watchPauses = `window.longestPause = 0
  new PerformanceObserver(tasks => {
    longestPause = Math.max(longestPause, ...tasks.getEntries().map(task => task.duration))
  }).observe({ type: "longtask", buffered: true })`

await inChromium(async open => {
  const page = await open()
  await page.read(watchPauses)
  await page.slide("Coin from the tip", 20)
  const performed = await listenTo(page, async () => {
    await page.click("Record")
    await page.read(`(${playWildly})()`)
    await sleep(29_000)
    await page.until(`document.querySelector(".facts")`)
  })
  assert.equal(await page.read(`document.querySelector(".facts span").textContent`), "30.0 s")
  assert.equal(await listed(page), performed.added)
  const fragment = await shownFragment(page)
  console.log(`${performed.added} slaps, in a link of ${fragment.length} characters.`)
  console.log(`The page paused for up to ${await page.read("longestPause")} ms.`)

  await inChromium(async openElsewhere => {
    const friend = await openElsewhere(undefined, fragment)
    await friend.read(watchPauses)
    assert.equal(await listed(friend), performed.added)
    const { blows, added } = await listenToButton(friend, "Play take", () => sleep(29_000))
    assert.deepEqual([blows, added], [performed.blows, performed.added])
    console.log(`The friend heard the same, and paused for up to ${await friend.read("longestPause")} ms.`)
  })
})
