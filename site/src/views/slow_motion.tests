// These read the drawings back, where y runs down the screen.
import test_tabs { BrowserTab, css, wait }
import ../page_helpers {
  enters_wood, open_desk, parse_points, pitch_shown, points_of, set_slider, slaps_shown,
}
import ../rules/helpers { twanged }
import ../rules/motion { Order }
import ../rules/setup { Setup }
import ../rules/shape { Point }

with test_tabs

fn number(tab: BrowserTab, selector: Str, attribute: Str) -> F64 {
  tab.attribute(css(selector), attribute)?.to_float() else panic("it isn't a number")
}

test "the strip is never drawn inside the wood, though it dips below the desk and lifts off it" {
  set_time_limit(2m)
  tab = open_desk()
  tab.click(each("Plastic ruler", "Wooden ruler", "Spoon", "Hacksaw blade"))
  set_slider(tab, "Over the edge", "55")
  set_slider(tab, "Finger from the edge", "60")
  tab.click("Twang")
  var has_dipped = false, has_lifted = false
  for _ in 0..30 {
    wait(50ms)
    points = points_of(tab, ".whole")
    expect points.all(point => point.x > 0.0 or point.y <= 0.0)
    for part in [".whole", ".free", ".extreme.down", ".extreme.up"] {
      expect not enters_wood(points_of(tab, part))
    }

    has_dipped = has_dipped or points.any(point => point.x == 55.0 and point.y > 2.0)
    has_lifted = has_lifted or points.all(point => point.x != 0.0 or point.y < -0.5)
  }

  expect has_dipped and has_lifted

  // The strip's origin is the corner of the wood.
  (edge, top) = (number(tab, ".wood", "width"), number(tab, ".wood", "y"))
  expect number(tab, ".wood", "x") == 0.0
  placement = tab.attribute(css(".zoomed"), "transform") else ""
  expect placement.starts_with("translate({edge} {top})")
}

test "the lit part begins at the edge going down, and at the finger coming up" {
  tab = open_desk()
  hold = each(4.1, 24.0, 31.7, 60.0)
  set_slider(tab, "Over the edge", each("120", "120.3"))
  set_slider(tab, "Finger from the edge", "{hold}")
  tab.click("Twang")
  wait(200ms)
  set_slider(tab, "Moment of the twang", "100")
  expect points_of(tab, ".free")[0].x == 0.0
  set_slider(tab, "Moment of the twang", "600")
  expect points_of(tab, ".free")[0].x == -hold
}

test "coming up, the lit part begins at a finger that's close to the edge of the desk" {
  tab = open_desk()
  set_slider(tab, "Over the edge", "30")
  set_slider(tab, "Finger from the edge", "5")
  tab.click("Twang")
  wait(200ms)
  set_slider(tab, "Moment of the twang", "35")
  expect points_of(tab, ".free.up")[0] == Point { x: -5.0, y: 0.0 }
  expect points_of(tab, ".extreme.up")[0] == Point { x: -5.0, y: 0.0 }
}

test "the timeline shows the swing dying as the pitch swoops up, and marks the moment" {
  tab = open_desk()
  tab.click("The swoop")
  wait(4s)
  swoop = points_of(tab, ".swoop")
  expect swoop[0].x == 0.0 and swoop[0].y.is_near(57.6, 0.01)
  expect swoop[swoop.size - 1].x == 400.0 and swoop[swoop.size - 1].y.is_near(6.4, 0.01)
  swing = points_of(tab, ".swing")
  expect swing[0].y.is_near(6.4, 0.01) and swing[swing.size - 3].y > 62.0

  set_slider(tab, "Moment of the twang", "24000")
  expected = 400.0 * 24_000.0 / number(tab, ".timeline input", "max")
  expect number(tab, ".cursor", "x1").is_near(expected, 0.01)
}

test "the briefest twangs have a level pitch line, from one end of the graph to the other" {
  (strip, hertz, slaps) =
    each(("Hacksaw blade", "10397.0 Hz", 804), ("Wooden ruler", "29011.0 Hz", 805))
  tab = open_desk()
  tab.set_frame_rate(each(60, 10))
  set_slider(tab, "Over the edge", "5")
  set_slider(tab, "Finger from the edge", "4")
  tab.click(strip)
  tab.click("Twang")
  wait(500ms)
  expect pitch_shown(tab) == hertz and slaps_shown(tab) == slaps
  line = points_of(tab, ".swoop")
  expect line[0].x == 0.0 and line[line.size - 1].x == 400.0 and line.all(point => point.y == 32.0)
}

test "however seldom the page looks, and however a twang ends, both graphs run its whole length" (
  setup: Setup,
  looks: [(u8, Order); 3],
) {
  var strip = twanged(setup)
  var film = Film(strip)
  for (pause, order) in looks {
    for _ in 0..20 * Int(pause) + 1 { _ = strip.step() }
    strip.obey(order)
    film.add(strip)
    if strip.state != :swinging { break }
  }

  for graph in [pitch_line(film, 1.0, 30_000.0), swing_area(film)] {
    across = parse_points(graph).map(point => point.x)
    expect across[0] == 0.0 and across.max() == 400.0
  }
}

test "the coin is seen to leave the strip" {
  tab = open_desk()
  tab.click("Coin")
  tab.click("Twang")
  wait(500ms)
  var gaps = List<F64>()
  for moment in 0..6000 by 200 {
    set_slider(tab, "Moment of the twang", "{moment}")
    placement = tab.attribute(css(".hopping"), "transform") else ""
    coin_y = placement.cut(')').0.cut(',').1?.to_float() else panic("the coin has no place")
    top = points_of(tab, ".whole").last_where(point => point.x == 60.0)
      else panic("there's no strip")
    gaps.push(top.y - coin_y)
  }

  expect gaps[0].is_near(0.0, 0.02) and gaps.all(gap => gap > -0.02) and gaps.any(gap => gap > 5.0)
}

test "the two bars start under the desk's edge and under the finger" {
  tab = open_desk()
  tab.click("Twang")
  wait(200ms)

  // The tip is at 378, and 156 mm take up 330.
  for (selector, length) in [(".length.down path", 120.0), (".length.up path", 144.0)] {
    path = tab.attribute(css(selector), "d") else ""
    start = path.cut(' ').0.strip_prefix("M")?.to_float() else panic("the bar has no start")
    expect start.is_near(378.0 - length * 330.0 / 156.0, 0.01)
  }

  expect number(tab, ".wood", "width").is_near(378.0 - 120.0 * 330.0 / 156.0, 0.01)
}

test "a strip that's slid right in stays in the picture and out of the wood, and so does its slap" {
  set_time_limit(2m)
  tab = open_desk()
  tab.click(each("Wooden ruler", "Hacksaw blade"))
  set_slider(tab, "Over the edge", "5")
  set_slider(tab, "Finger from the edge", each("4", "60"))
  tab.press("9")
  wait(100ms)
  for moment in ["100", "0"] { set_slider(tab, "Moment of the twang", moment) }
  tab.click("Next slap")
  picture = tab.bounding_box(css(".close-up"))
  for box in tab.bounding_boxes(css(".extreme, .free, .flash, .length")) {
    expect picture.x < box.x and box.x + box.width < picture.x + picture.width
    expect picture.y < box.y and box.y + box.height < picture.y + picture.height
  }

  expect tab.count(css(".flash")) == 1
  for part in [".whole", ".free", ".extreme.down", ".extreme.up"] {
    expect not enters_wood(points_of(tab, part))
  }
}
