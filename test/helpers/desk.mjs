// Reading the board, and twanging the strip.

// These are conditions, for a page's `until` or `read`. Only a buzzing strip is drawn with a blur.
export const isBuzzing = `document.querySelector(".blur") !== null`
export const isStill = `!(${isBuzzing})`

// It's still, and no take or trick is going to twang it again.
export const isOver = `${isStill} && !document.querySelector("progress, .tricks [aria-pressed=true]")`

export async function figure(page, selector) {
  const text = await page.read(`document.querySelector("${selector}").textContent`)
  return Number(text.replace(/[^\d.]/g, ""))
}

// Presses Twang, or the button of a trick or a take, and waits for the strip to buzz.
export async function startBuzzing(page, button = "Twang") {
  await page.click(button)
  await page.until(isBuzzing)
}
