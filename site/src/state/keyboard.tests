import test_tabs { BrowserTab, wait }
import ../page_helpers {
  amount_of, drag_to, is_buzzing, lose_focus, open_desk, points_of, press_at, set_slider, settle,
  slaps_shown,
}

with test_tabs

fn hold(tab: BrowserTab, key: Str, time: Duration) {
  tab.key_down(key)
  wait(time)
  tab.key_up(key)
}

test "T twangs once, however long it's held" {
  tab = open_desk()
  tab.key_down("t")
  wait(500ms)
  tab.key_repeat("t")
  settle()
  expect is_buzzing(tab) and slaps_shown(tab) > 15
}

test "the browser keeps its own shortcuts" {
  tab = open_desk()
  tab.press("ctrl+t")
  settle()
  expect not is_buzzing(tab)
}

test "the arrows slide the strip while they're held, and a tap moves it only a little" {
  tab = open_desk()
  hold(tab, "left", 700ms)
  slid_in = amount_of(tab, "Over the edge")
  expect 60.0 < slid_in < 75.0
  wait(500ms)
  expect amount_of(tab, "Over the edge") == slid_in
  hold(tab, "right", 80ms)
  expect slid_in < amount_of(tab, "Over the edge") < slid_in + 2.0
}

test "a slider with the focus keeps the arrows, but T still twangs" {
  tab = open_desk()
  tab.focus(each("Finger from the edge", "Moment of the twang"))
  hold(tab, "left", 300ms)
  tab.press("t")
  settle()
  expect amount_of(tab, "Over the edge") == 120.0 and is_buzzing(tab)
}

test "the keyboard can twang softly, and catch the strip" {
  tab = open_desk()
  tab.press("t")
  wait(1s)
  tab.press("0")
  settle()
  expect not is_buzzing(tab) and 37 <= slaps_shown(tab) <= 39

  // A firm twang would buzz for nearly four seconds.
  tab.press("1")
  wait(2500ms)
  expect not is_buzzing(tab) and slaps_shown(tab) > 50
}

// How far down the tip was when it was let go, by the slow motion.
fn pull_filmed(tab: BrowserTab) -> F64 {
  settle()
  set_slider(tab, "Moment of the twang", "0")
  points_of(tab, ".whole").first_where(point => point.x == 120.0)?.y else panic("there's no tip")
}

test "the digits pull the tip as far as a pointer can, either way, in nine even steps" {
  set_time_limit(2m)
  (shift, farthest) = each(("", 28.8), ("shift+", -37.859))
  tab = open_desk()
  tab.set_frame_rate(30)
  press_at(tab, 110.0, 0.0)
  drag_to(tab, 110.0, farthest * 1.2)
  tab.pointer_up()
  expect pull_filmed(tab).is_near(farthest, 0.01)
  for digit in 1..=9 {
    tab.press("{shift}{digit}")
    expect pull_filmed(tab).is_near(farthest * F64(digit) / 9.0, 0.01)
  }
}

test "pushing a strip that can't slide any farther in isn't the swoop" {
  tab = open_desk()
  set_slider(tab, "Over the edge", "5")
  tab.click("Twang")
  hold(tab, "left", 1s)
  expect tab.is_visible("drag it in while it buzzes")
}

test "an arrow is let go when the window loses the focus, and both arrows cancel out" {
  tab = open_desk()
  tab.key_down("left")
  wait(500ms)
  lose_focus(tab)
  stopped_at = amount_of(tab, "Over the edge")
  wait(1s)
  expect amount_of(tab, "Over the edge") == stopped_at < 100.0

  // The browser hears of the key's release, though the page has already forgotten it.
  tab.key_up("left")
  for key in ["left", "right"] { tab.key_down(key) }
  wait(1s)
  expect amount_of(tab, "Over the edge") == stopped_at
  tab.key_up("left")
  wait(500ms)
  expect amount_of(tab, "Over the edge") > stopped_at
}
