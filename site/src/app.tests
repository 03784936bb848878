import test_tabs { BrowserTab, css, role, wait }
import ./page_helpers {
  is_buzzing, open_desk, open_slow_desk, pitch_shown, record_twang, rename_take, set_slider, settle,
  slaps_shown,
}

with test_tabs

// The pitches in these tests were worked out apart from the program, in SI units.

test "a twang slaps once a cycle until it dies away, and the next starts a new count" {
  tab = open_desk()
  expect pitch_shown(tab) == "38.2 Hz" and slaps_shown(tab) == 0 and not is_buzzing(tab)
  tab.click("Twang")
  wait(1s)
  expect is_buzzing(tab) and 36 <= slaps_shown(tab) <= 38
  wait(3s)
  total = slaps_shown(tab)
  wait(1s)
  expect not is_buzzing(tab) and slaps_shown(tab) == total > 100
  tab.click("Twang")
  wait(100ms)
  expect 3 <= slaps_shown(tab) <= 4  // The fourth is due at 99 ms, which is within a frame.
}

test "the pitch follows the material and both lengths, between the notes" {
  tab = open_desk()
  tab.click("Wooden ruler")
  set_slider(tab, "Over the edge", "100")
  set_slider(tab, "Finger from the edge", "50")
  expect tab.texts(css(".pitch dd")) == ["94.6 Hz", "F♯2, 39¢ sharp"]
  set_slider(tab, "Over the edge", "100.3")
  expect tab.texts(css(".pitch dd")) == ["94.2 Hz", "F♯2, 31¢ sharp"]
  expect tab.texts(css(".amount"))[..2] == ["100.3 mm", "50.0 mm"]
}

test "sliding in while it buzzes keeps it going, faster" {
  tab = open_desk()
  tab.click("Twang")
  tab.type("Over the edge", "60")
  wait(300ms)
  before = slaps_shown(tab)
  wait(500ms)
  expect pitch_shown(tab) == "126.1 Hz" and 61 <= slaps_shown(tab) - before <= 65
}

test "a spoon is too short to go where a ruler did, and swapping stops the buzz" {
  tab = open_desk()
  set_slider(tab, "Over the edge", "220")
  expect tab.is_visible("too slow for a note")
  tab.click("Twang")
  settle()
  tab.click("Spoon")
  settle()
  expect tab.value("Over the edge") == "140" and not is_buzzing(tab)
  expect tab.attribute("Spoon", "aria-pressed") == "true"
  tab.click("Hacksaw blade")
  set_slider(tab, "Over the edge", "30")
  tab.click("Spoon")
  expect tab.value("Over the edge") == "55"
}

test "it fits a phone, where the hint is clear of the button and the desk stays in view" {
  tab = open_desk()
  tab.resize(each(320, 390), 700)
  expect not tab.overflows_horizontally(css("html"))
  expect not tab.bounding_box(css(".hint")).overlaps(tab.bounding_box(role(:button, "Twang")))
  tab.click("Coin")
  expect tab.bounding_box(css(".scene")).y == 0.0
}

fn expect_in_view_with_desk(tab: BrowserTab, record_or_stop: Str) {
  expect not tab.overflows_horizontally(css("html"))
  board = tab.bounding_box(css(".board"))
  expect board.y >= 0.0
  for box in [tab.bounding_box(record_or_stop)] + tab.bounding_boxes(css(".choices button")) {
    expect board.y + board.height <= box.y and box.y + box.height <= 800.0
  }
}

test "on a phone, the choice of strip, Record and Stop are in view with the desk" {
  set_time_limit(2m)
  tab = open_slow_desk()
  tab.resize(390, 800)
  expect_in_view_with_desk(tab, "Record")
  tab.click("Record")
  expect_in_view_with_desk(tab, "Stop")
  tab.click("Stop")

  // That holds under a take that has been sent, too, with the widest of names.
  record_twang(tab, 300ms)
  rename_take(tab, "Take 1", "W".repeat(40))
  tab.click("Copy link")
  friend = open_slow_desk(address: "/#{tab.copied()?.cut('#').1 else ""}", browser: "friend")
  friend.resize(390, 800)
  expect friend.is_visible("Sent to you")
  expect_in_view_with_desk(friend, "Record")
  tab.resize(320, 700)
  expect not tab.overflows_horizontally(css("html, .shelf li"))
}

fn is_in_plain_view(tab: BrowserTab, control: Str, window_height: Int) -> Bool {
  box = tab.bounding_box(control)
  middle = box.y + box.height / 2.0
  0.0 < middle < F64(window_height) and not box.overlaps(tab.bounding_box(css(".board")))
}

test "the desk doesn't cover the controls on a screen that's zoomed to 400%" {
  tab = open_desk()
  tab.resize(480, 240)
  tab.focus("Over the edge")
  expect is_in_plain_view(tab, "Over the edge", 240)
}

test "in a window of any shape, the control that has the focus can be seen" {
  set_time_limit(2m)
  (width, height) = each((320, 200), (520, 330), (320, 330), (520, 530), (900, 330))
  tab = open_desk()
  tab.resize(width, height)
  controls = ["The swoop", "Next slap", "Spoon", "Over the edge", "Putty", "Coin from the tip"]
  for control in controls + controls.reversed() {
    tab.focus(control)
    expect is_in_plain_view(tab, control, height)
  }
}

test "random clicks and keys don't break it" {
  set_time_limit(3m)
  tab = open_desk()
  tab.set_frame_rate(10)
  tab.run_random_steps(40)
}
