import test_tabs { BrowserTab, css, in_row, wait }
import ../page_helpers {
  amount_of, drag_to, is_buzzing, names_shown, open_desk, open_slow_desk, pitch_shown, play_out,
  press_at, pressed_trick, record_twang, settle_slowly, shelf_shown, slaps_shown, total_shown,
}

with test_tabs

fn stop(tab: BrowserTab) {
  tab.click("Stop")
  settle_slowly()
}

// The plastic ruler rests after 3.9 s, and the wooden one is twanged at 4.5 s.
fn record_two_rulers() -> BrowserTab {
  tab = open_slow_desk()
  tab.click("Record")
  tab.click("Twang")
  wait(4500ms)
  tab.click("Wooden ruler")
  tab.click("Twang")
  wait(4s)
  stop(tab)
  tab
}

test "playing a take adds its slaps to the total, and its row shows how far it has got" {
  set_time_limit(2m)
  tab = open_slow_desk()
  record_twang(tab, 6s)
  tab.click("Play take")
  wait(2s)
  expect is_buzzing(tab) and shelf_shown(tab) == ["Take 1 2.0 s of 3.9 s · 148 slaps"]
  expect tab.is_visible(in_row("Take 1", "Stop"))
  play_out(tab)
  expect slaps_shown(tab) == 148 and total_shown(tab) == "296 in all"
  expect shelf_shown(tab) == ["Take 1 3.9 s · 148 slaps"] and tab.is_visible("Play take")
}

test "a take sets the desk up as it began, and leaves it as it ended" {
  set_time_limit(2m)
  tab = record_two_rulers()
  expect shelf_shown(tab) == ["Take 1 7.7 s · 425 slaps"]
  tab.click("Spoon")
  tab.click("Coin")
  tab.type("Finger from the edge", "60")
  settle_slowly()
  tab.click("Play take")
  settle_slowly()
  expect pitch_shown(tab) == "38.2 Hz" and tab.attribute("Plastic ruler", "aria-pressed") == "true"
  expect not tab.is_checked("Coin") and amount_of(tab, "Finger from the edge") == 24.0
  play_out(tab)
  expect pitch_shown(tab) == "87.5 Hz" and tab.attribute("Wooden ruler", "aria-pressed") == "true"
  expect slaps_shown(tab) == 277 and total_shown(tab) == "850 in all"
}

test "a slide takes the desk back from a take, still buzzing" {
  set_time_limit(2m)
  tab = record_two_rulers()
  tab.click("Play take")
  wait(1s)
  tab.type("Over the edge", "60")
  wait(500ms)
  expect is_buzzing(tab) and pitch_shown(tab) == "126.1 Hz" and tab.is_visible("Play take")
  wait(8s)
  expect pitch_shown(tab) == "126.1 Hz" and slaps_shown(tab) > 300 and not is_buzzing(tab)
  expect shelf_shown(tab) == ["Take 1 7.7 s · 425 slaps"]
}

test "whatever the player does to the desk ends a take, and the rest of it never comes" {
  set_time_limit(3m)
  (control, buzzes) = each(
    ("Putty", true),
    ("Finger from the edge", true),
    ("Plastic ruler", true),
    ("Twang", true),
    ("Hacksaw blade", false),
    ("Stop", false),
    ("Record", false),
    ("The dive", true),
  )

  tab = open_slow_desk()
  tab.click("Record")
  tab.click("Twang")
  wait(1s)
  tab.click("Spoon")
  stop(tab)
  tab.click("Play take")
  settle_slowly()
  if control == "Finger from the edge" { tab.type(control, "40") } else { tab.click(control) }
  settle_slowly()
  expect is_buzzing(tab) == buzzes and tab.is_visible("Play take")
  wait(1s)
  expect tab.attribute("Spoon", "aria-pressed") == "false"
}

test "the sound switch and the slow motion leave a take playing" {
  set_time_limit(2m)
  tab = open_slow_desk()
  record_twang(tab, 2s)
  tab.click("Play take")
  for button in ["Next slap", "Play", "Sound is off"] {
    settle_slowly()
    tab.click(button)
  }

  settle_slowly()
  expect tab.is_visible("Stop")
  play_out(tab)
  expect total_shown(tab) == "{2 * slaps_shown(tab)} in all"
}

test "a take ends a trick, a recording or another take" {
  set_time_limit(2m)
  tab = open_slow_desk()
  record_twang(tab, 2s)
  tab.click("Record")
  tab.click("A bit of Grieg")
  wait(1s)
  tab.click("Play take")
  settle_slowly()
  expect tab.count(pressed_trick) == 0 and tab.is_visible("Record")
  expect names_shown(tab) == ["Take 2", "Take 1"] and pitch_shown(tab) == "38.2 Hz"
  tab.click(in_row("Take 2", "Play take"))
  settle_slowly()
  expect tab.is_visible(in_row("Take 1", "Play take")) and tab.is_visible(in_row("Take 2", "Stop"))
}

test "a take brings the coin back, to its own place, and has the same clinks" {
  set_time_limit(2m)
  tab = open_slow_desk()
  tab.type("Coin from the tip", "20")
  record_twang(tab, 5s)
  expect tab.texts(css(".slaps dd")) == ["78", "78 in all", "and 89 coin clinks"]
  expect shelf_shown(tab)[0].ends_with("· 78 slaps")
  tab.type("Coin from the tip", "90")
  tab.click("Coin")
  settle_slowly()
  tab.click("Play take")
  play_out(tab)
  expect tab.texts(css(".slaps dd")) == ["78", "156 in all", "and 89 coin clinks"]
  expect tab.is_checked("Coin") and amount_of(tab, "Coin from the tip") == 20.0
}

test "a pull and the putty are performed too, and the pictures and the sliders follow" {
  set_time_limit(2m)
  tab = open_slow_desk()
  record_by_hand(tab)
  tab.type("Putty's weight", "3")
  tab.click("Play take")
  wait(750ms)
  expect amount_of(tab, "Putty's weight") == 25.0 and pitch_shown(tab) == "15.2 Hz"
  wait(500ms)
  expect tab.is_visible("Ready to let go") and tab.count(css(".free.up")) == 1
  wait(500ms)
  expect is_buzzing(tab)
}

fn record_by_hand(tab: BrowserTab) {
  tab.click("Record")
  tab.click("Twang")
  wait(500ms)
  tab.type("Putty's weight", "25")
  wait(500ms)
  press_at(tab, 130.0, 20.0)
  drag_to(tab, 130.0, 0.0)
  wait(450ms)
  tab.pointer_up()
  wait(500ms)
  stop(tab)
}

// What the slow motion shows at these ticks of the latest twang.
fn filmed(tab: BrowserTab) -> List<Text> {
  ["5000", "0", "21001", "47000", "90000"].map(moment => {
    tab.type("Moment of the twang", moment)
    settle_slowly()
    "{tab.texts(css(".position, .length")).join(" ")} {tab.attribute(css(".whole"), "points") else ""}"
  })
}

test "the slow motion of a take is the same as it was, though the page looks at other moments" {
  set_time_limit(2m)
  tab = open_slow_desk()
  tab.set_frame_rate(30)
  tab.click("Record")
  tab.click("The wobble")
  wait(2500ms)
  stop(tab)
  by_hand = filmed(tab)
  tab.set_frame_rate(7)
  tab.click("Play take")
  play_out(tab)
  expect filmed(tab) == by_hand
}

test "the tune adds its listed slaps at any frame rate, and with the tab hidden" {
  set_time_limit(4m)
  tab = open_desk()
  tab.set_frame_rate(25)
  tab.click("Record")
  tab.click("A bit of Grieg")
  wait(11s)
  stop(tab)
  slaps = total_shown(tab).words().list()[0]
  expect shelf_shown(tab)[0].ends_with("· {slaps} slaps")
  for (frame_rate, time_hidden) in [(10, 0s), (7, 3s)] {
    tab.reload()
    tab.set_frame_rate(frame_rate)
    settle_slowly()
    tab.click("Play take")
    wait(3s)
    tab.hide()
    wait(time_hidden)
    tab.show()
    play_out(tab)
    expect total_shown(tab) == "{slaps} in all" and slaps_shown(tab) == 428
  }
}

test "with reduced motion, each of a take's twangs leaves the slow motion paused at its start" {
  set_time_limit(2m)
  tab = open_slow_desk()
  tab.set_reduced_motion(true)
  tab.click("Record")
  tab.click("A bit of Grieg")
  wait(1s)
  stop(tab)
  tab.reload()
  settle_slowly()
  tab.click("Play take")
  for _ in 0..3 {
    settle_slowly()
    expect is_buzzing(tab) and tab.texts(css(".mode, .position")) == ["Paused", "0.0 ms"]
  }
}
