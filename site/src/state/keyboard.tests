import test_tabs { BrowserTab, wait }
import ../page_helpers { amount_of, is_buzzing, open_desk, settle, slaps_shown }

with test_tabs

fn hold(tab: BrowserTab, key: Str, time: Duration) {
  tab.key_down(key)
  wait(time)
  tab.key_up(key)
}

test "T twangs once, however long it's held" {
  tab = open_desk()
  tab.key_down("t")
  wait(500ms)
  tab.key_repeat("t")
  settle()
  expect is_buzzing(tab) and slaps_shown(tab) > 15
}

test "the browser keeps its own shortcuts" {
  tab = open_desk()
  tab.press("ctrl+t")
  settle()
  expect not is_buzzing(tab)
}

test "the arrows slide the strip while they're held, and a tap moves it only a little" {
  tab = open_desk()
  hold(tab, "left", 700ms)
  slid_in = amount_of(tab, "Over the edge")
  expect 60.0 < slid_in < 75.0
  wait(500ms)
  expect amount_of(tab, "Over the edge") == slid_in
  hold(tab, "right", 80ms)
  expect slid_in < amount_of(tab, "Over the edge") < slid_in + 2.0
}

test "a slider with the focus keeps the arrows, but T still twangs" {
  tab = open_desk()
  tab.focus(each("Finger from the edge", "Moment of the twang"))
  hold(tab, "left", 300ms)
  tab.press("t")
  settle()
  expect amount_of(tab, "Over the edge") == 120.0 and is_buzzing(tab)
}

test "the keyboard can twang softly, and catch the strip" {
  tab = open_desk()
  tab.press("t")
  wait(1s)
  tab.press("0")
  settle()
  expect not is_buzzing(tab) and 37 <= slaps_shown(tab) <= 39

  // A firm twang would buzz for nearly four seconds.
  tab.press("1")
  wait(2500ms)
  expect not is_buzzing(tab) and slaps_shown(tab) > 50
}
