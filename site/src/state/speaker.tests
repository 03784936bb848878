// A page test's audio thread never asks for samples. test/listen.mjs tries a real one.
import test_tabs { open_tab, wait }
import ../page_helpers { is_buzzing, open_desk, slaps_shown }

with test_tabs

test "the sound is on at first, and switching it off is remembered" {
  tab = open_tab("/")
  tab.click("Sound is on")
  tab.reload()
  expect tab.is_visible("Sound is off")
}

test "a twang plays out even if the speaker has stalled" {
  set_time_limit(2m)
  tab = open_desk()
  tab.set_frame_rate(10)
  tab.click("Twang")
  wait(6s)
  in_silence = slaps_shown(tab)
  tab.click("Sound is off")
  tab.click("Twang")
  wait(1500ms)
  expect is_buzzing(tab) and 0 < slaps_shown(tab) < in_silence
  wait(5s)
  expect not is_buzzing(tab) and slaps_shown(tab) == in_silence
}
