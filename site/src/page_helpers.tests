import test_tabs { BrowserTab, css, open_blank_tab, wait }
import ./rules/shape { Point }

pub const scene = css(".scene")

// Long enough for an order to reach the strip and be drawn.
pub fn settle() { wait(50ms) }

// The audio thread keeps real time, and a test's clock doesn't. With the sound off, the page moves
// the strip by the test's clock.
pub fn open_desk() -> BrowserTab {
  tab = open_blank_tab()
  tab.store(:local, "sound", "false")
  tab.visit("/")
  tab
}

pub fn set_slider(tab: BrowserTab, label: Str, amount: Str) {
  tab.type(label, amount)
  settle()
}

pub fn pitch_shown(tab: BrowserTab) -> Text { tab.texts(css(".pitch .figure"))[0] }

pub fn slaps_shown(tab: BrowserTab) -> Int {
  tab.texts(css(".slaps .figure"))[0].replace(",", "").to_int() else panic("it isn't a count")
}

pub fn is_buzzing(tab: BrowserTab) -> Bool { tab.count(css(".blur")) == 1 }

pub fn amount_of(tab: BrowserTab, slider: Str) -> F64 {
  tab.value(slider).to_float() else panic("it isn't a number")
}

pub fn press_at(tab: BrowserTab, x: F64, y: F64) {
  tab.point_at(scene, x, y)
  tab.pointer_down()
}

pub fn drag_to(tab: BrowserTab, x: F64, y: F64) {
  tab.point_at(scene, x, y)
  settle()
}

// Whether any line between these points is in the wood, where x is below zero and y is above it, as
// it is on the screen. A drawing's figures are rounded to hundredths.
pub fn enters_wood(points: [Point]) -> Bool {
  for i, to in points {
    from = points[max(i - 1, 0)]
    for step in 0..=4 {
      (x, y) =
        (from.x + (to.x - from.x) * F64(step) / 4.0, from.y + (to.y - from.y) * F64(step) / 4.0)
      if x < -0.011 and y > 0.011 { return true }
    }
  }

  false
}

expect enters_wood([Point { x: -3.0, y: 0.0 }, Point { x: 0.0, y: 3.0 }])

expect not enters_wood([
  Point { x: -3.0, y: 0.0 },
  Point { x: 0.0, y: 0.0 },
  Point { x: 0.0, y: 3.0 },
])

// The corners of an SVG polygon or polyline.
pub fn points_of(tab: BrowserTab, selector: Str) -> List<Point> {
  points = tab.attribute(css(selector), "points") else panic("it has no points")
  points.words().list().map(point => {
    (x, y) = point.cut(',')
    Point {
      x: x.to_float() else panic("x is missing"),
      y: y?.to_float() else panic("y is missing"),
    }
  })
}
