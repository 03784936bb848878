// Finding the slaps in what the page has sent to the speakers.
import assert from "node:assert/strict"
import { setTimeout as sleep } from "node:timers/promises"
import { figure, isOver, startBuzzing } from "./desk.mjs"

export const isSounding = `heard.slice(-4800).some(sample => Math.abs(sample) > 0.02)`

// The samples at which blows land, at any pitch. site/src/rules/listening.tests says how it works.
export function findBlows(samples) {
  const notches = 15
  let wave = samples.map(sample => sample / Math.sqrt(1 - sample * sample))
  for (let notch = 0; notch < notches; notch++) {
    const cosine = 0.25 + 0.75 * Math.cos(Math.PI * (notch + 0.5) / notches)
    wave = wave.map((sample, i) =>
      (sample - 2 * cosine * (wave[i - 1] ?? 0) + (wave[i - 2] ?? 0)) / (2 + 2 * cosine))
  }
  const blows = []
  for (let i = 2 * notches; i < wave.length; i++) {
    if (Math.abs(wave[i]) > 2e-6) {
      blows.push(i)
      i += 2 * notches
    }
  }
  return blows
}

// Listens from the start of `perform` until the sound has died away. `blows` has the sample at which
// each was heard, counted from the first. `counted` is the big figure, and `added` is what the total
// has grown by.
export async function listenTo(page, perform) {
  await page.read("heard.length = 0")
  const before = await figure(page, ".total")
  await perform()
  await page.until(isOver)
  await sleep(500)
  const samples = await page.read("heard")
  return {
    samples,
    blows: findBlows(samples).map((at, _, [first]) => at - first),
    counted: await figure(page, ".slaps .figure"),
    added: await figure(page, ".total") - before,
  }
}

// Listens to a twang, a trick or the newest take, and does `meanwhile` once the strip is buzzing.
export function listenToButton(page, button, meanwhile = async () => {}) {
  return listenTo(page, async () => {
    await startBuzzing(page, button)
    await meanwhile()
  })
}

// Plays a twang or a trick, and returns its blows, which have to be the slaps on the screen.
export async function expectMatch(page, button, what) {
  const { blows, counted } = await listenToButton(page, button)
  assert(counted > 100)
  assert.equal(blows.length, counted, `${what}: ${blows.length} heard, ${counted} counted`)
  console.log(`${what}: ${counted} slaps were heard and counted.`)
  return blows
}
