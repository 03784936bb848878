import test_tabs { BrowserTab, css, role, wait }
import ../page_helpers {
  is_buzzing, names_shown, open_slow_desk, pressed_trick, record_twang, settle_slowly, shelf_shown,
  total_shown,
}

with test_tabs

fn notice(tab: BrowserTab) -> Text { tab.texts(css(".recorder [role=status]")).join("") }

test "Record catches the strip and waits, and with no twang nothing is kept" {
  tab = open_slow_desk()
  tab.click("Twang")
  settle_slowly()
  tab.click("Record")
  wait(1s)
  expect not is_buzzing(tab) and notice(tab) == "Waiting for a twang"
  expect tab.texts(role(:timer)) == ["0.0 s of 30"]
  tab.click("Stop")
  settle_slowly()
  expect notice(tab) == "There was no twang, so nothing was kept." and shelf_shown(tab) == []
  expect tab.is_visible("No takes yet. Press Record, twang the strip, and press Stop.")
}

test "a take lasts from its twang until that rests, and survives a reload" {
  set_time_limit(2m)
  tab = open_slow_desk()
  tab.click("Record")
  wait(2s)
  tab.click("Twang")
  wait(6s)
  expect tab.texts(role(:timer)) == ["6.0 s of 30"]
  tab.click("Stop")
  settle_slowly()
  expect shelf_shown(tab) == ["Take 1 3.9 s · 148 slaps"] and total_shown(tab) == "148 in all"
  expect notice(tab) == "“Take 1” is on the shelf below."
  tab.reload()
  settle_slowly()
  expect shelf_shown(tab) == ["Take 1 3.9 s · 148 slaps"] and total_shown(tab) == "0 in all"
}

test "a recording ends by itself 30 seconds after its first twang" {
  set_time_limit(3m)
  (twangs_again, length, slaps) = each((true, "30.0 s", 224), (false, "3.9 s", 148))
  tab = open_slow_desk()
  tab.click("Record")
  tab.click("Twang")
  wait(28s)
  if twangs_again { tab.click("Twang") }
  wait(1900ms)
  expect tab.is_visible("Stop") and is_buzzing(tab) == twangs_again
  wait(400ms)
  expect tab.is_visible("Record") and not is_buzzing(tab)
  expect shelf_shown(tab) == ["Take 1 {length} · {slaps} slaps"]
  expect total_shown(tab) == "{slaps} in all"
}

test "with the sound off, a hidden recording waits" {
  set_time_limit(2m)
  (tab, other) = (open_slow_desk(), open_slow_desk())
  tab.click("Record")
  tab.click("Twang")
  wait(2s)
  tab.hide()
  before = (tab.texts(role(:timer)), total_shown(tab))
  wait(35s)
  expect (tab.texts(role(:timer)), total_shown(tab)) == before and shelf_shown(other) == []
  tab.show()
  wait(3s)
  tab.click("Stop")
  settle_slowly()
  expect shelf_shown(other) == ["Take 1 3.9 s · 148 slaps"] and total_shown(tab) == "148 in all"
}

test "starting a recording ends a trick, and so does stopping one" {
  tab = open_slow_desk()
  for button in ["Record", "Stop"] {
    tab.click("A bit of Grieg")
    wait(500ms)
    expect is_buzzing(tab) and tab.count(pressed_trick) == 1
    tab.click(button)
    wait(600ms)
    expect not is_buzzing(tab) and tab.count(pressed_trick) == 0
  }

  expect names_shown(tab) == ["Take 1"]
}

test "the end of the 30 seconds ends a trick too" {
  set_time_limit(3m)
  tab = open_slow_desk()
  tab.click("Record")
  tab.click("Twang")
  wait(29s)
  tab.click("A bit of Grieg")
  wait(1500ms)
  expect tab.is_visible("Record") and tab.count(pressed_trick) == 0
}

test "a take that the browser won't store stays until the page closes, and the page says so" {
  tab = open_slow_desk()
  record_twang(tab, 300ms)
  tab.set_storage_full(true)
  record_twang(tab, 300ms)
  expect notice(tab).starts_with("This browser won't store")
  expect tab.has_text(css(".shelf"), "This browser won't store")
  expect names_shown(tab) == ["Take 2", "Take 1"]
  tab.reload()
  settle_slowly()
  expect names_shown(tab) == ["Take 1"]
}
