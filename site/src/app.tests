import test_tabs { css, wait }
import ./page_helpers {
  is_buzzing, open_desk, overhang_shown, pitch_shown, set_slider, settle, slaps_shown, total_shown,
  twang_until_still,
}

with test_tabs

// The pitches in these tests were worked out apart from the program, in SI units.

test "a twang slaps once a cycle until it dies away, and the next starts a new count" {
  tab = open_desk()
  expect pitch_shown(tab) == "38.2 Hz" and slaps_shown(tab) == 0 and not is_buzzing(tab)
  tab.click("Twang")
  wait(1s)
  expect is_buzzing(tab) and 36 <= slaps_shown(tab) <= 38
  wait(3s)
  total = slaps_shown(tab)
  wait(1s)
  expect not is_buzzing(tab) and slaps_shown(tab) == total > 100
  tab.click("Twang")
  wait(100ms)
  expect 3 <= slaps_shown(tab) <= 4  // The fourth is due at 99 ms, which is within a frame.
}

test "the pitch follows the material and both lengths, between the notes" {
  tab = open_desk()
  tab.click("Wooden ruler")
  set_slider(tab, "Over the edge", "100")
  set_slider(tab, "Finger from the edge", "50")
  expect tab.texts(css(".pitch dd")) == ["94.6 Hz", "F♯2, 39¢ sharp"]
  set_slider(tab, "Over the edge", "100.3")
  expect tab.texts(css(".pitch dd")) == ["94.2 Hz", "F♯2, 31¢ sharp"]
  expect tab.texts(css(".amount"))[..2] == ["100.3 mm", "50.0 mm"]
}

test "sliding in while it buzzes keeps it going, faster" {
  tab = open_desk()
  tab.click("Twang")
  tab.type("Over the edge", "60")
  wait(300ms)
  before = slaps_shown(tab)
  wait(500ms)
  expect pitch_shown(tab) == "126.1 Hz" and 61 <= slaps_shown(tab) - before <= 65
}

test "a spoon is too short to go where a ruler did, and swapping stops the buzz" {
  tab = open_desk()
  set_slider(tab, "Over the edge", "220")
  expect tab.is_visible("too slow for a note")
  tab.click("Twang")
  settle()
  tab.click("Spoon")
  settle()
  expect tab.value("Over the edge") == "140" and not is_buzzing(tab)
  expect tab.attribute("Spoon", "aria-pressed") == "true"
  tab.click("Hacksaw blade")
  set_slider(tab, "Over the edge", "30")
  tab.click("Spoon")
  expect tab.value("Over the edge") == "55"
}

test "README.md's first twang and swoop give the figures that it shows" {
  set_time_limit(2m)
  tab = open_desk()
  expect overhang_shown(tab) == "120.0 mm" and pitch_shown(tab) == "38.2 Hz"
  twang_until_still(tab)
  expect slaps_shown(tab) == 148 and total_shown(tab) == "148 in all"
  tab.press("t")
  tab.key_down("left")
  wait(1s)
  expect is_buzzing(tab)
  wait(3s)
  tab.key_up("left")
  expect overhang_shown(tab) == "5.0 mm" and pitch_shown(tab) == "1551.9 Hz"
  tab.click("The swoop")
  wait(2s)
  expect overhang_shown(tab) == "35.0 mm" and pitch_shown(tab) == "285.6 Hz"
}

test "random clicks and keys don't break the page" {
  set_time_limit(3m)
  tab = open_desk()
  tab.set_frame_rate(10)
  tab.run_random_steps(40)
}
