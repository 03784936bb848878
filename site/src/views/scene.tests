// These read the drawing back, where y runs down the screen.
import test_tabs { BrowserTab, css, wait }
import ../page_helpers { enters_wood, open_desk, points_of, set_slider }
import ../rules/shape { Point }
import ../rules/strips { Strip }

with test_tabs

test "the ruler's scale reads the overhang at the desk's edge" {
  tab = open_desk()
  set_slider(tab, "Over the edge", "80")
  placement = tab.attribute(css(".numeral", text: "8"), "transform") else ""
  expect placement.starts_with("translate(0.60,")  // Perspective moves it a little to the right.
}

test "the ruler's front edge is never drawn below the desk's top, until it's past the edge" {
  tab = open_desk()
  tab.click("Twang")
  for _ in 0..20 {
    wait(20ms)

    // That edge is 15 mm in front of the middle, where the desk's corner is drawn at (-6, 8.25).
    points = points_of(tab, ".strip .front")
    expect points.all(point => point.x > -6.0 or point.y <= 8.25)
    expect points.any(point => point.y == 8.25)
  }
}

// A top face is drawn along its front edge and back along its rear one. Halfway between those is
// the strip's middle line, which perspective doesn't move.
fn middle_of(face: [Point]) -> List<Point> {
  List.filled_by(face.size / 2, i => {
    (front, rear) = (face[i], face[face.size - 1 - i])
    Point { x: (front.x + rear.x) / 2.0, y: (front.y + rear.y) / 2.0 }
  })
}

// The middle line of the strip's underside, which is as far below the top as the front face is
// deep.
fn underside_drawn(tab: BrowserTab) -> List<Point> {
  top = points_of(tab, ".strip:not(.blur) .top")
  front = points_of(tab, ".strip .front")
  var line = middle_of(top)
  for i in 0..line.size {
    bottom = front[front.size - 1 - i]
    expect front[i] == top[i] and bottom.x == top[i].x and bottom.y > top[i].y
    line[i].y += bottom.y - top[i].y
  }

  line
}

test "the desk's edge is drawn through the origin, and each strip is drawn lying on its top" {
  tab = open_desk()
  strip = each(Strip.all)
  tab.click(strip.label)
  set_slider(tab, "Over the edge", "55")

  // The edge runs back at the same slant as a slice of the strip does.
  corners = points_of(tab, ".desk-top")
  face = points_of(tab, ".strip .top")
  for point in [corners[1], corners[2]] { expect (point.y / point.x).is_near(-1.375, 0.001) }
  (front, rear) = (face[24], face[face.size - 25])
  expect ((rear.y - front.y) / (rear.x - front.x)).is_near(-1.375, 0.01)

  line = underside_drawn(tab)
  expect line[0].x.is_near(55.0 - strip.length, 0.011)
    and line[line.size - 1].x.is_near(55.0, 0.011)
  expect line.all(point => point.x > 0.0 or point.y.abs() < 0.02)
  lowest = line.map(point => point.y).max() else panic("nothing is drawn")
  expect lowest.is_near(if strip == :spoon { 9.0 } else { 0.0 }, 0.02)

  // Nothing moves either of them afterward.
  expect tab.count(css(".scene > .strip")) == 1 and tab.count(css(".scene > .desk-top")) == 1
  expect tab.count(css(".strip[transform], .strip polygon[transform], .desk-top[transform]")) == 0
}

test "no strip is drawn in the wood as it swings, and nor is its blur" {
  set_time_limit(2m)
  tab = open_desk()
  tab.click(each(Strip.all).label)
  (overhang, hold) = each(("55", "60"), ("140", "4"))
  set_slider(tab, "Over the edge", overhang)
  set_slider(tab, "Finger from the edge", hold)
  if each(false, true) {
    tab.click("Putty")
    tab.click("Coin")
  }

  tab.click("Twang")
  var has_dipped = false, has_lifted = false
  for _ in 0..16 {
    wait(17ms)
    line = underside_drawn(tab)
    expect not enters_wood(line)
    has_dipped = has_dipped or line[line.size - 1].y > 3.0
    has_lifted = has_lifted or line[line.size - 1].y < -3.0
  }

  expect has_dipped and has_lifted
  expect tab.count(css(".blur .top")) == 10
  for i in 1..=10 {
    expect not enters_wood(middle_of(points_of(tab, ".blur .top:nth-child({i})")))
  }
}

test "a strip that's slid right in is drawn out of the wood, with its tip 5 mm past the edge" {
  tab = open_desk()
  tab.click(each("Plastic ruler", "Wooden ruler", "Hacksaw blade"))
  set_slider(tab, "Over the edge", "5")
  set_slider(tab, "Finger from the edge", "60")
  tab.click("Twang")
  var has_lifted = false
  for _ in 0..16 {
    wait(17ms)
    line = underside_drawn(tab)
    expect not enters_wood(line) and line[line.size - 1].x.is_near(5.0, 0.011)
    has_lifted = has_lifted or line[line.size - 1].y < -3.0
  }

  expect has_lifted
}
