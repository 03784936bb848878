// The board fits its window, nothing on it overlaps, and it leaves the controls in view.
import test_tabs { BrowserTab, css, role }
import ./page_helpers {
  open_desk, open_slow_desk, record_twang, rename_take, set_slider, settle, sideways_phones,
}

with test_tabs

fn expect_board_fits(tab: BrowserTab, width: Int, height: Int) {
  board = tab.bounding_box(css(".board"))
  expect board.height <= F64(height) and board.width <= F64(width)
  parts = tab.bounding_boxes(css(".pitch, .slaps, .twang, .hint"))
  for i, part in parts {
    expect board.x <= part.x and part.x + part.width <= board.x + board.width
    expect board.y <= part.y and part.y + part.height <= board.y + board.height
    for other in parts[..i] { expect not part.overlaps(other) }
  }

  for thing in tab.bounding_boxes(css(".desk-top, .desk-front, .leg, .hand, .strip, .load")) {
    expect not parts.any(part => part.overlaps(thing))
  }
}

test "a phone that's held sideways opens on the whole desk, with nothing overlapping" {
  set_time_limit(2m)
  (width, height) = each(sideways_phones)
  tab = open_slow_desk(phone: (width, height))
  expect_board_fits(tab, width, height)
  board = tab.bounding_box(css(".board"))
  expect board.y + board.height <= F64(height)
}

test "on a screen of any shape, the board fits in the window, with nothing overlapping" {
  set_time_limit(3m)
  tab = open_slow_desk(phone: (390, 800))
  tab.click("Coin")
  for height in [240, 300, 340, 412, 600] {
    for width in [450, 520, 568, 740, 900, 932, 1366] {
      tab.resize(width, height)
      expect_board_fits(tab, width, height)
    }
  }
}

test "the total can be read, and is clear of everything, even with the coin and the highest lift" {
  set_time_limit(2m)
  tab = open_desk()
  tab.resize(each(320, 390, 1280), 700)
  tab.click("Coin")
  set_slider(tab, "Over the edge", "220")
  set_slider(tab, "Finger from the edge", "60")
  tab.press("9")
  settle()
  box = tab.bounding_box(css(".total"))
  board = tab.bounding_box(css(".board"))
  expect box.height >= 12.0 and box.x + box.width < board.x + board.width
  for other in [".slaps .figure", ".clinks", ".pitch", ".desk-top", ".hand", ".blur", ".twang"] {
    expect not box.overlaps(tab.bounding_box(css(other)))
  }
}

test "the highest pitch of all is whole, and clear of the hand and the count" {
  set_time_limit(2m)
  tab = open_desk()
  tab.resize(each(320, 1280), 700)
  tab.click("Wooden ruler")
  tab.click("Coin")
  set_slider(tab, "Over the edge", "5")
  set_slider(tab, "Finger from the edge", "4")
  expect tab.texts(css(".pitch dd")) == ["29011.0 Hz", "too high to hear"]
  box = tab.bounding_box(css(".pitch"))
  for other in [".slaps", ".desk-top", ".sleeve"] {
    expect not box.overlaps(tab.bounding_box(css(other)))
  }
}

// The desk is slanted, so this asks a little more than that they don't touch.
fn expect_hint_is_clear(tab: BrowserTab) {
  (hint, picture) = (tab.bounding_box(css(".hint")), tab.bounding_box(css(".scene")))
  expect picture.x < hint.x and hint.x + hint.width < picture.x + picture.width
  expect picture.y < hint.y and hint.y + hint.height < picture.y + picture.height
  for part in tab.bounding_boxes(css(".leg, .desk-top, .desk-side, .desk-front, .twang")) {
    expect not hint.overlaps(part)
  }
}

test "the first hint is whole, and clear of the desk and its legs" {
  tab = open_desk()
  for overhang in ["5", "30", "60", "220"] {
    set_slider(tab, "Over the edge", overhang)
    expect tab.is_visible("pull down and let go")
    expect_hint_is_clear(tab)
  }
}

test "each hint is whole and clear of the desk, at every length and in a window of any width" {
  set_time_limit(3m)
  tab = open_desk()
  tab.resize(each(320, 521, 1280), 800)
  if each(false, true) {
    tab.click("Twang")
    tab.press("0")
    settle()
    expect tab.is_visible("drag it in while it buzzes")
  }

  for overhang in 0..=220 by 10 {
    set_slider(tab, "Over the edge", "{max(overhang, 5)}")
    expect_hint_is_clear(tab)
  }
}

test "the page fits a phone, where the hint is clear of the button and the desk stays in view" {
  tab = open_desk()
  tab.resize(each(320, 390), 700)
  expect not tab.overflows_horizontally(css("html"))
  expect not tab.bounding_box(css(".hint")).overlaps(tab.bounding_box(role(:button, "Twang")))
  tab.click("Coin")
  expect tab.bounding_box(css(".scene")).y == 0.0
}

fn expect_in_view_with_desk(tab: BrowserTab, record_or_stop: Str) {
  expect not tab.overflows_horizontally(css("html"))
  board = tab.bounding_box(css(".board"))
  expect board.y >= 0.0
  for box in [tab.bounding_box(record_or_stop)] + tab.bounding_boxes(css(".choices button")) {
    expect board.y + board.height <= box.y and box.y + box.height <= 800.0
  }
}

test "on a phone, the choice of strip, Record and Stop are in view with the desk" {
  set_time_limit(2m)
  tab = open_slow_desk()
  tab.resize(390, 800)
  expect_in_view_with_desk(tab, "Record")
  tab.click("Record")
  expect_in_view_with_desk(tab, "Stop")
  tab.click("Stop")

  // That holds under a take that has been sent, too, with the widest of names.
  record_twang(tab, 300ms)
  rename_take(tab, "Take 1", "W".repeat(40))
  tab.click("Copy link")
  friend = open_slow_desk(address: "/#{tab.copied()?.cut('#').1 else ""}", browser: "friend")
  friend.resize(390, 800)
  expect friend.is_visible("Sent to you")
  expect_in_view_with_desk(friend, "Record")
  tab.resize(320, 700)
  expect not tab.overflows_horizontally(css("html, .shelf li"))
}

fn is_in_plain_view(tab: BrowserTab, control: Str, window_height: Int) -> Bool {
  box = tab.bounding_box(control)
  middle = box.y + box.height / 2.0
  0.0 < middle < F64(window_height) and not box.overlaps(tab.bounding_box(css(".board")))
}

test "the desk doesn't cover the controls on a screen that's zoomed to 400%" {
  tab = open_desk()
  tab.resize(480, 240)
  tab.focus("Over the edge")
  expect is_in_plain_view(tab, "Over the edge", 240)
}

test "in a window of any shape, the control that has the focus can be seen" {
  set_time_limit(2m)
  (width, height) = each((320, 200), (520, 330), (320, 330), (520, 530), (900, 330))
  tab = open_desk()
  tab.resize(width, height)
  controls = ["The swoop", "Next slap", "Spoon", "Over the edge", "Putty", "Coin from the tip"]
  for control in controls + controls.reversed() {
    tab.focus(control)
    expect is_in_plain_view(tab, control, height)
  }
}
