import test_tabs { BrowserTab, css, wait }
import ../page_helpers {
  amount_of, drag_to, is_buzzing, lose_focus, open_desk, points_of, press_at, scene, set_slider,
  settle, slaps_shown, total_shown,
}

with test_tabs

// How far down the screen the lowest point of the strip is drawn.
fn lowest_drawn(tab: BrowserTab) -> F64 {
  points_of(tab, ".strip .front").map(point => point.y).max() else panic("nothing is drawn")
}

test "the tip follows a pull, and buzzes only when it's let go" {
  tab = open_desk()
  expect tab.is_visible("pull down and let go")
  flat = lowest_drawn(tab)
  press_at(tab, 110.0, 0.0)
  drag_to(tab, 110.0, 20.0)
  wait(200ms)
  expect (lowest_drawn(tab) - flat).is_near(20.0, 0.7) and not is_buzzing(tab)
  tab.pointer_up()
  wait(200ms)
  expect is_buzzing(tab) and slaps_shown(tab) > 0 and not tab.is_visible("pull down and let go")
}

test "a tap on the free end twangs it, and a tap on the blackboard or the desk doesn't" {
  tab = open_desk()
  for (x, y) in [(200.0, -80.0), (-120.0, 0.0), (110.0, 0.0)] {
    expect not is_buzzing(tab)
    press_at(tab, x, y)
    tab.pointer_up()
    settle()
  }

  expect is_buzzing(tab)
}

test "one stroke pulls the tip until it slips, and then slides the strip in" {
  tab = open_desk()
  press_at(tab, 110.0, 0.0)
  drag_to(tab, 110.0, 45.0)
  expect is_buzzing(tab) and tab.is_visible("drag it in while it buzzes")
  drag_to(tab, 60.0, 45.0)
  expect amount_of(tab, "Over the edge").is_near(70.0, 0.7)
  before = slaps_shown(tab)
  tab.pointer_up()
  settle()
  expect is_buzzing(tab) and slaps_shown(tab) > before
  expect not tab.is_visible("drag it in while it buzzes")
}

test "dragging either end sideways slides the strip without stopping it" {
  tab = open_desk()
  tab.click("Twang")
  x = each(-120.0, 100.0)
  press_at(tab, x, 0.0)
  drag_to(tab, x - 40.0, 2.0)
  expect amount_of(tab, "Over the edge").is_near(80.0, 0.7) and is_buzzing(tab)
  tab.pointer_up()
  drag_to(tab, x, 0.0)
  expect amount_of(tab, "Over the edge").is_near(80.0, 0.7)
}

test "the finger can be dragged along the desk, but not off it" {
  tab = open_desk()
  press_at(tab, -60.0, -45.0)
  drag_to(tab, -80.0, -45.0)
  expect amount_of(tab, "Finger from the edge").is_near(44.0, 0.7)
  drag_to(tab, 100.0, -45.0)
  expect amount_of(tab, "Finger from the edge") == 4.0
  expect tab.attribute(css(".hand"), "transform") == "translate(-4.00,-2.50)"
}

test "one finger slides while another twangs" {
  tab = open_desk()
  tab.finger_down(scene, -120.0, 0.0, finger: 1)
  tab.finger_down(scene, 110.0, 0.0, finger: 2)
  tab.finger_move(scene, 110.0, 20.0, finger: 2)
  tab.finger_up(finger: 2)
  tab.finger_move(scene, -150.0, 0.0, finger: 1)
  settle()
  expect is_buzzing(tab) and amount_of(tab, "Over the edge").is_near(90.0, 0.7)
}

test "an interrupted pull lets the strip back without a twang" {
  tab = open_desk()
  flat = lowest_drawn(tab)
  tab.finger_down(scene, 110.0, 0.0)
  tab.finger_move(scene, 110.0, 20.0)
  settle()
  expect lowest_drawn(tab) > flat
  tab.cancel_touch()
  settle()
  expect lowest_drawn(tab) == flat and not is_buzzing(tab)
}

test "the tip can be lifted too, and slaps when it's let go" {
  tab = open_desk()
  press_at(tab, 110.0, 0.0)
  drag_to(tab, 110.0, -20.0)
  heights = points_of(tab, ".strip .front").map(point => point.y)
  expect (heights[0] - (heights.min() else 0.0)).is_near(20.0, 0.7)
  tab.pointer_up()
  settle()
  expect slaps_shown(tab) > 0
}

test "a pull is laid down when the window loses the focus, and a right click doesn't twang" {
  tab = open_desk()
  flat = lowest_drawn(tab)
  press_at(tab, 110.0, 0.0)
  drag_to(tab, 110.0, 10.0)
  expect tab.is_visible("Ready to let go")
  lose_focus(tab)
  tab.pointer_up()
  wait(200ms)
  expect lowest_drawn(tab) == flat and not tab.is_visible("Ready to let go")
  expect not is_buzzing(tab) and total_shown(tab) == "0 in all"
  tab.point_at(scene, 110.0, 0.0)
  tab.right_click(scene)
  wait(200ms)
  expect not is_buzzing(tab) and total_shown(tab) == "0 in all"
}

test "the free end can be tapped up to 30 mm past its tip, 55 mm above the desk and 50 below" {
  set_time_limit(2m)
  tab = open_desk()
  overhang = each(60.0, 120.0)
  set_slider(tab, "Over the edge", "{overhang}")
  for margin in [-1.0, 1.0] {
    for (x, y) in [
      (overhang + 30.0 + margin, 40.0),
      (55.0, -55.0 - margin),
      (55.0, 50.0 + margin),
    ] {
      press_at(tab, x, y)
      tab.pointer_up()
      settle()
      expect is_buzzing(tab) == (margin < 0.0)
      tab.press("0")
      settle()
    }
  }
}

test "the wood slides the strip from 28 mm above the desk's top to 42 mm below" {
  (y, overhang) = each((-29.0, 120.0), (-27.0, 130.0), (41.0, 130.0), (43.0, 120.0))
  tab = open_desk()
  press_at(tab, -175.0, y)
  drag_to(tab, -165.0, y)
  expect amount_of(tab, "Over the edge").is_near(overhang, 0.7)
}
