// An emulated phone, and a finger on its screen.

export async function openPhone(open, width, height, prepare) {
  const page = await open(prepare)
  await page.command("Emulation.setDeviceMetricsOverride", { width, height, deviceScaleFactor: 1, mobile: true })
  await page.command("Emulation.setTouchEmulationEnabled", { enabled: true, maxTouchPoints: 5 })
  await page.until(`innerWidth === ${width}`)
  return page
}

// Where a point of the scene, in its millimeters, is in the window.
export const onScreen = (page, x, y) => page.read(`
  new DOMPoint(${x}, ${y}).matrixTransform(document.querySelector(".scene").getScreenCTM()).toJSON()`)

// Puts a finger down. What it returns moves that finger by some pixels, and takes it away.
export async function touch(page, { x, y }) {
  const send = (type, touchPoints) => page.command("Input.dispatchTouchEvent", { type, touchPoints })
  await send("touchStart", [{ x, y }])
  return {
    async move(across, down, steps = 8) {
      for (let step = 0; step < steps; step++) {
        await send("touchMove", [{ x: x += across / steps, y: y += down / steps }])
      }
    },
    lift: () => send("touchEnd", []),
    cancel: () => send("touchCancel", []),
  }
}
