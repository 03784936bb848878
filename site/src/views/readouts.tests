import test_tabs { css, wait }
import ../page_helpers { drag_to, open_desk, press_at, slaps_shown, total_shown, twang_until_still }

with test_tabs

test "the total runs on through twangs and strips, until the page is reloaded" {
  set_time_limit(2m)
  tab = open_desk()
  tab.set_frame_rate(10)
  expect slaps_shown(tab) == 0 and total_shown(tab) == "0 in all"
  twang_until_still(tab)
  expect slaps_shown(tab) == 148 and total_shown(tab) == "148 in all"
  twang_until_still(tab)
  expect slaps_shown(tab) == 148 and total_shown(tab) == "296 in all"
  tab.click("Wooden ruler")
  twang_until_still(tab)
  expect slaps_shown(tab) == 277 and total_shown(tab) == "573 in all"
  twang_until_still(tab)
  twang_until_still(tab)
  expect total_shown(tab) == "1,127 in all"
  tab.reload()
  expect total_shown(tab) == "0 in all"
}

test "each tab has its own total" {
  (tab, other) = (open_desk(), open_desk())
  tab.click("Twang")
  wait(500ms)
  expect total_shown(tab) == "{slaps_shown(tab)} in all" and slaps_shown(tab) > 0
  expect total_shown(other) == "0 in all"
}

test "laying the strip down by hand adds nothing" {
  set_time_limit(2m)
  tab = open_desk()
  tab.set_frame_rate(20)
  twang_until_still(tab)
  press_at(tab, 110.0, 0.0)
  drag_to(tab, 110.0, -20.0)
  expect tab.is_visible("Ready to let go") and tab.count(css(".free.up")) == 1
  drag_to(tab, 110.0, 0.0)
  tab.pointer_up()
  wait(200ms)
  expect slaps_shown(tab) == 148 and total_shown(tab) == "148 in all"
}

test "clinks aren't in the total" {
  tab = open_desk()
  tab.set_frame_rate(10)
  tab.click("Coin")
  twang_until_still(tab)
  expect tab.texts(css(".clinks"))[0] != "and 0 coin clinks"
  expect slaps_shown(tab) > 0 and total_shown(tab) == "{slaps_shown(tab)} in all"
}

// The fourth slap is at 99 ms, and the fifth would be at 125 ms.
test "twangs that are cut short are in the total" {
  tab = open_desk()
  for _ in 0..5 {
    tab.click("Twang")
    wait(120ms)
  }

  expect slaps_shown(tab) == 4 and total_shown(tab) == "20 in all"
}
