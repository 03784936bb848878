// Recording a take, and working the shelf.
import { figure, startBuzzing } from "./desk.mjs"

// Presses Record, and begins the take with a twang.
export async function startRecording(page) {
  await page.click("Record")
  await page.until(`document.querySelector(".recorder.on")`)
  await startBuzzing(page)
}

// The slaps that the newest take lists, or else the one that was sent.
export const listed = page => figure(page, ".facts span:last-child")

// Each take on the shelf, as in "Take 1: 3.9 s · 148 slaps".
export const shelfShown = page => page.read(`[...document.querySelectorAll(".shelf .summary")]
  .map(take => [...take.children].map(part => part.textContent).join(": "))`)

export async function deleteNewest(page) {
  await page.click("Delete")
  await page.until(`document.querySelector("dialog[open]")`)
  await page.read(`[...document.querySelectorAll("dialog button")]
    .find(button => button.textContent === "Delete").click()`)
}

// Has the browser refuse to copy, and reads the link that the page shows instead.
export async function shownFragment(page) {
  await page.read(`
    navigator.clipboard.writeText = navigator.clipboard.write = () => Promise.reject(new Error("No."))
    document.execCommand = () => false`)
  await page.click("Copy link")
  await page.until(`document.querySelector("dialog input")`)
  const link = await page.read(`document.querySelector("dialog input").value`)
  await page.click("Close")
  return new URL(link).hash
}
