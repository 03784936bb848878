// These read the drawing back, where y runs down the screen.
import test_tabs { css, wait }
import ../page_helpers { open_desk, points_of, set_slider }

with test_tabs

test "the ruler's scale reads the overhang at the desk's edge" {
  tab = open_desk()
  set_slider(tab, "Over the edge", "80")
  placement = tab.attribute(css(".numeral", text: "8"), "transform") else ""
  expect placement.starts_with("translate(0.60,")  // Perspective moves it a little to the right.
}

test "the ruler's front edge is never drawn below the desk's top, until it's past the edge" {
  tab = open_desk()
  tab.click("Twang")
  for _ in 0..20 {
    wait(20ms)

    // That edge is 15 mm in front of the middle, where the desk's corner is drawn at (-6, 8.25).
    points = points_of(tab, ".strip .front")
    expect points.all(point => point.x > -6.0 or point.y <= 8.25)
    expect points.any(point => point.y == 8.25)
  }
}
