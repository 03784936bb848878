#!/usr/bin/env node
// Swipes up and down all over the desk in Chromium. What's drawn under the finger says whether the
// page should scroll, so this knows nothing of the unseen zones that take a press.
import assert from "node:assert/strict"
import { inChromium, removeSpeakers } from "./helpers/chromium.mjs"
import { figure, isBuzzing } from "./helpers/desk.mjs"
import { onScreen, openPhone, touch } from "./helpers/phone.mjs"

// This runs in the page. It sorts a grid of the scene's points into those on a thing that can be
// dragged, and those on the bare blackboard, which is over a fingertip from anything else.
function survey() {
  const scene = document.querySelector(".scene")
  const shapes = [...scene.querySelectorAll(":is(polygon, path, rect, ellipse):not(.zone, .hint *)")]
    .map(shape => ({ shape, from: shape.getScreenCTM().inverse().multiply(scene.getScreenCTM()) }))
  const drawnAt = (x, y) => shapes
    .filter(({ shape, from }) => shape.isPointInFill(new DOMPoint(x, y).matrixTransform(from)))
    .map(({ shape }) => shape)
  const [drawn, things, bare] = [[], [], []]
  for (let x = -180; x < 252; x += 4) {
    for (let y = -140; y < 98; y += 4) {
      const found = drawnAt(x, y)
      if (found.length > 0) drawn.push([x, y])
      const thing = found.map(shape => shape.closest(".strip, .hand, .load")).find(Boolean)
      if (thing) things.push({ x, y, name: thing.getAttribute("class") })
      else bare.push({ x, y })
    }
  }
  for (const point of bare) {
    point.gap = Math.min(...drawn.map(([x, y]) => Math.hypot(x - point.x, y - point.y)))
  }
  return { things, bare: bare.filter(point => point.gap > 36) }
}

// So many of the points, evenly spread.
const spread = (points, count) =>
  points.filter((_, i) => i % Math.ceil(points.length / count) === 0)

// A thing's edges are the likeliest to be missed.
const edges = points => ["x", "y"].flatMap(axis => {
  const sorted = points.toSorted((a, b) => a[axis] - b[axis])
  return [sorted[0], sorted.at(-1)]
})

async function nextDraw(page) {
  await page.read(`isDrawn = false; requestAnimationFrame(() => requestAnimationFrame(() => isDrawn = true))`)
  await page.until("isDrawn")
}

// It's cut off, so that the page doesn't coast.
async function swipe(page, from, down) {
  const finger = await touch(page, from)
  await finger.move(0, down, 3)
  await finger.cancel()
  await nextDraw(page)
}

const deskState = `[...document.querySelectorAll(".amount")].map(part => part.textContent).concat(${isBuzzing}).join()`

async function check(open, { screen, strip, sliders, buzzes }) {
  const page = await openPhone(open, ...screen, removeSpeakers)
  await page.click(strip)
  const setUp = async () => {
    for (const [label, value] of Object.entries(sliders)) await page.slide(label, value)
    if (buzzes) await page.read(`document.querySelector(".twang").click()`)
    await page.read(`scrollTo({ top: 30, behavior: "instant" })`)
    await nextDraw(page)
  }
  await setUp()
  const { things, bare } = await page.read(`(${survey})()`)
  const grabs = Object.values(Object.groupBy(things, point => point.name)).flatMap(edges)
  const swipes = [...spread(bare, 4), ...spread(bare.filter(point => point.gap < 42 && point.x > 30), 8)]
  for (const [i, point] of [...swipes, ...grabs].entries()) {
    await setUp()
    const what = `${strip} at ${screen}: a swipe on ${point.name ?? "the blackboard"} at ${point.x}, ${point.y}`
    const before = await page.read(deskState)
    await swipe(page, await onScreen(page, point.x, point.y), i % 2 ? 45 : -45)
    assert.equal(await page.read("scrollY") !== 30, !point.name, what)
    if (!point.name) assert.equal(await page.read(deskState), before, `${what} changed the desk`)
  }
  await page.close()
}

// The first swipe is on the blackboard, and the rest are on whatever comes under the same spot.
async function checkShelfIsReached(open, screen) {
  const page = await openPhone(open, ...screen, removeSpeakers)
  const spot = await onScreen(page, 200, 0)
  const isReached = `document.querySelector(".shelf").getBoundingClientRect().bottom <= innerHeight`
  for (let swipes = 0; !await page.read(isReached); swipes++) {
    assert(swipes < 15, `At ${screen}, swipes got only ${await page.read("scrollY")} pixels down`)
    await swipe(page, spot, -200)
  }
  assert.equal(await figure(page, ".total"), 0)
  await page.close()
}

await inChromium(async open => {
  for (const screen of [[844, 390], [800, 360], [667, 375]]) await checkShelfIsReached(open, screen)
  const [overhang, hold] = ["Over the edge", "Finger from the edge"]
  const loads = { "Putty's weight": 30, "Putty from the tip": 12, "Coin from the tip": 70 }
  for (const desk of [
    { screen: [844, 390], strip: "Plastic ruler", sliders: {} },
    { screen: [390, 800], strip: "Spoon", sliders: { [overhang]: 140, ...loads } },
    { screen: [667, 375], strip: "Hacksaw blade", sliders: { [overhang]: 220, [hold]: 60 }, buzzes: true },
    { screen: [1180, 820], strip: "Hacksaw blade", sliders: { [overhang]: 5, [hold]: 60 }, buzzes: true },
  ]) await check(open, desk)
})
