// The desk on a phone that's held sideways. Scrolling keeps real time, so test/swipes.mjs tries
// that.
import test_tabs { BrowserTab, css, open_blank_tab }
import ../page_helpers {
  amount_of, drag_to, is_buzzing, open_slow_desk, press_at, scene, settle_slowly, swipe,
}

with test_tabs

const sideways = [(844, 390), (800, 360), (667, 375)]

fn scrolled(tab: BrowserTab) -> F64 { -tab.bounding_box(css("main")).y }

fn expect_board_fits(tab: BrowserTab, width: Int, height: Int) {
  board = tab.bounding_box(css(".board"))
  expect board.height <= F64(height) and board.width <= F64(width)
  parts = tab.bounding_boxes(css(".pitch, .slaps, .twang, .hint"))
  for i, part in parts {
    expect board.x <= part.x and part.x + part.width <= board.x + board.width
    expect board.y <= part.y and part.y + part.height <= board.y + board.height
    for other in parts[..i] { expect not part.overlaps(other) }
  }

  for thing in tab.bounding_boxes(css(".desk-top, .desk-front, .leg, .hand, .strip, .load")) {
    expect not parts.any(part => part.overlaps(thing))
  }
}

test "a phone that's held sideways opens on the whole desk, with nothing overlapping" {
  set_time_limit(2m)
  (width, height) = each(sideways)
  tab = open_slow_desk(phone: (width, height))
  expect_board_fits(tab, width, height)
  board = tab.bounding_box(css(".board"))
  expect board.y + board.height <= F64(height)
}

test "on a screen of any shape, the board fits in the window, with nothing overlapping" {
  set_time_limit(3m)
  tab = open_slow_desk(phone: (390, 800))
  tab.click("Coin")
  for height in [240, 300, 340, 412, 600] {
    for width in [450, 520, 568, 740, 900, 932, 1366] {
      tab.resize(width, height)
      expect_board_fits(tab, width, height)
    }
  }
}

test "sliding the ruler, pulling its tip and carrying the coin all work, and scroll nothing" {
  set_time_limit(2m)
  (width, height) = each(sideways)
  tab = open_slow_desk(phone: (width, height))
  swipe(tab, (-120.0, 0.0), (-140.0, -30.0))
  expect amount_of(tab, "Over the edge").is_near(100.0, 0.7)
  swipe(tab, (-105.0, 26.0), (-105.0, -40.0))
  swipe(tab, (-105.0, 26.0), (60.0, -5.0))
  expect tab.is_checked("Coin") and amount_of(tab, "Coin from the tip").is_near(40.0, 0.7)
  swipe(tab, (95.0, 0.0), (95.0, -25.0))
  settle_slowly()
  expect is_buzzing(tab) and scrolled(tab) == 0.0
}

test "near the free end, a finger can still tap and slide, and a mouse can still pull" {
  set_time_limit(2m)
  tab = open_slow_desk(phone: (390, 800))
  swipe(tab, (100.0, -45.0), (80.0, -45.0))
  expect amount_of(tab, "Over the edge").is_near(100.0, 0.7) and not is_buzzing(tab)
  tab.finger_down(scene, 80.0, 40.0)
  tab.finger_up()
  settle_slowly()
  expect is_buzzing(tab)
  press_at(tab, 80.0, -45.0)
  drag_to(tab, 80.0, -25.0)
  settle_slowly()
  expect tab.is_visible("Ready to let go")
}
