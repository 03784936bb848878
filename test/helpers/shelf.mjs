// What the scripts about takes share.
import { setTimeout as sleep } from "node:timers/promises"
import { figure, findBlows } from "./chromium.mjs"

// The slaps that the newest take lists, or else the one that was sent.
export const listed = page => figure(page, ".facts span:last-child")

// Each take on the shelf, as in "Take 1: 3.9 s · 148 slaps".
export const shelfShown = page => page.read(`[...document.querySelectorAll(".shelf .summary")]
  .map(take => [...take.children].map(part => part.textContent).join(": "))`)

export async function deleteNewest(page) {
  await page.click("Delete")
  await page.until(`document.querySelector("dialog[open]")`)
  await page.read(`[...document.querySelectorAll("dialog button")]
    .find(button => button.textContent === "Delete").click()`)
}

// Waits for the desk to fall quiet. It returns the samples at which blows were heard, counted from
// the first, and what the total has grown by.
export async function listenTo(page, perform) {
  await page.read("heard.length = 0")
  const before = await figure(page, ".total")
  await perform()
  await page.until(`!document.querySelector(".blur, progress")`)
  await sleep(500)
  const blows = findBlows(await page.read("heard"))
  return { blows: blows.map(at => at - blows[0]), added: await figure(page, ".total") - before }
}

// Plays the newest take, and does `meanwhile` once its strip is buzzing.
export function playTake(page, meanwhile = async () => {}) {
  return listenTo(page, async () => {
    await page.click("Play take")
    await page.until(`document.querySelector(".blur")`)
    await meanwhile()
  })
}

// Has the browser refuse to copy, and reads the link that the page shows instead.
export async function shownFragment(page) {
  await page.read(`
    navigator.clipboard.writeText = navigator.clipboard.write = () => Promise.reject(new Error("No."))
    document.execCommand = () => false`)
  await page.click("Copy link")
  await page.until(`document.querySelector("dialog input")`)
  const link = await page.read(`document.querySelector("dialog input").value`)
  await page.click("Close")
  return new URL(link).hash
}
