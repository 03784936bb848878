import test_tabs { BrowserTab, becomes_true, css, in_row, open_blank_tab, wait }
import ./rules/shape { Point }

pub const scene = css(".scene")
pub const pressed_trick = css(".tricks [aria-pressed=true]")
pub const sideways_phones = [(844, 390), (800, 360), (667, 375)]

// Long enough for an order to reach the strip and be drawn.
pub fn settle() { wait(50ms) }

// The audio thread keeps real time, and a test's clock doesn't. With the sound off, the page moves
// the strip by the test's clock. `phone` is the width and height of a touch screen.
pub fn open_desk(
  address: Str = "/",
  browser: Str = "tab",
  phone: (Int, Int)? = none,
) -> BrowserTab {
  tab = open_blank_tab(browser: browser)
  if phone is some((width, height)) {
    tab.add_touch_screen()
    tab.resize(width, height)
  }

  tab.store(:local, "sound", "false")
  tab.visit(address)
  tab
}

// A page test's window loses the focus only as it's hidden. It's shown again, so that it has
// frames.
pub fn lose_focus(tab: BrowserTab) {
  tab.hide()
  tab.show()
}

pub fn set_slider(tab: BrowserTab, label: Str, amount: Str) {
  tab.type(label, amount)
  settle()
}

pub fn pitch_shown(tab: BrowserTab) -> Text { tab.texts(css(".pitch .figure"))[0] }

pub fn overhang_shown(tab: BrowserTab) -> Text { tab.texts(css(".amount"))[0] }

// Where the strip really is, and not just where its slider says.
pub fn overhang_drawn(tab: BrowserTab) -> F64 {
  tab.attribute(css(".strip:not(.blur)"), "data-overhang")?.to_float()
    else panic("it has no length")
}

pub fn slaps_shown(tab: BrowserTab) -> Int {
  tab.texts(css(".slaps .figure"))[0].replace(",", "").to_int() else panic("it isn't a count")
}

pub fn total_shown(tab: BrowserTab) -> Text { tab.texts(css(".total"))[0] }

// A take's tests are long, so they have ten frames a second. This is enough for two.
pub fn settle_slowly() { wait(250ms) }

pub fn open_slow_desk(
  address: Str = "/",
  browser: Str = "tab",
  phone: (Int, Int)? = none,
) -> BrowserTab {
  tab = open_desk(address: address, browser: browser, phone: phone)
  tab.set_frame_rate(10)
  settle_slowly()
  tab
}

// Records one twang, and stops after this long.
pub fn record_twang(tab: BrowserTab, time: Duration) {
  tab.click("Record")
  tab.click("Twang")
  wait(time)
  tab.click("Stop")
  settle_slowly()
}

// Each take on the shelf, as in "Take 1 3.9 s · 148 slaps".
pub fn shelf_shown(tab: BrowserTab) -> List<Text> { tab.texts(css(".shelf .summary")) }

// Waits for the take that's playing to end.
pub fn play_out(tab: BrowserTab) {
  settle_slowly()
  expect becomes_true(31s, () => tab.count(css("progress")) == 0)
}

pub fn rename_take(tab: BrowserTab, from: Str, to: Str) {
  tab.click(in_row(from, "Rename"))
  tab.type("Name", to)
  tab.press("enter")
  settle_slowly()
}

pub fn delete_take(tab: BrowserTab, name: Str) {
  tab.click(in_row(name, "Delete"))
  tab.click(css("dialog button", text: "Delete"))
  settle_slowly()
}

pub fn names_shown(tab: BrowserTab) -> List<Text> { tab.texts(css(".shelf h3")) }

pub fn is_buzzing(tab: BrowserTab) -> Bool { tab.count(css(".blur")) == 1 }

// It returns once the slow motion's replay has begun.
pub fn twang_until_still(tab: BrowserTab) {
  tab.click("Twang")
  wait(200ms)
  expect becomes_true(4s, () => not is_buzzing(tab))
  settle()
}

pub fn amount_of(tab: BrowserTab, slider: Str) -> F64 {
  tab.value(slider).to_float() else panic("it isn't a number")
}

pub fn press_at(tab: BrowserTab, x: F64, y: F64) {
  tab.point_at(scene, x, y)
  tab.pointer_down()
}

pub fn drag_to(tab: BrowserTab, x: F64, y: F64) {
  tab.point_at(scene, x, y)
  settle()
}

pub fn swipe(tab: BrowserTab, from: (F64, F64), to: (F64, F64)) {
  tab.finger_down(scene, from.0, from.1)
  tab.finger_move(scene, to.0, to.1)
  tab.finger_up()
  settle()
}

// Whether any line between these points is in the wood, where x is below zero and y is above it, as
// it is on the screen. A drawing's figures are rounded to hundredths.
pub fn enters_wood(points: [Point]) -> Bool {
  for i, to in points {
    from = points[max(i - 1, 0)]
    for step in 0..=4 {
      (x, y) =
        (from.x + (to.x - from.x) * F64(step) / 4.0, from.y + (to.y - from.y) * F64(step) / 4.0)
      if x < -0.011 and y > 0.011 { return true }
    }
  }

  false
}

expect enters_wood([Point { x: -3.0, y: 0.0 }, Point { x: 0.0, y: 3.0 }])

expect not enters_wood([
  Point { x: -3.0, y: 0.0 },
  Point { x: 0.0, y: 0.0 },
  Point { x: 0.0, y: 3.0 },
])

// The corners of an SVG polygon or polyline.
pub fn points_of(tab: BrowserTab, selector: Str) -> List<Point> {
  parse_points(tab.attribute(css(selector), "points") else panic("it has no points"))
}

pub fn parse_points(points: Str) -> List<Point> {
  points.words().list().map(point => {
    (x, y) = point.cut(',')
    Point {
      x: x.to_float() else panic("x is missing"),
      y: y?.to_float() else panic("y is missing"),
    }
  })
}
