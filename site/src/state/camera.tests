import test_tabs { BrowserTab, css, wait }
import ../page_helpers { is_buzzing, open_desk, set_slider, settle, slaps_shown, twang_until_still }

with test_tabs

fn mode(tab: BrowserTab) -> Text { tab.texts(css(".mode"))[0] }
fn position(tab: BrowserTab) -> Text { tab.texts(css(".position"))[0] }

test "a sample plays at first, and isn't counted as the player's" {
  tab = open_desk()
  wait(1500ms)
  expect mode(tab) == "A sample, 52× slower" and position(tab).starts_with("Slap 1 ")
  expect slaps_shown(tab) == 0
}

test "the live view keeps up with a slide, and labels both lengths" {
  tab = open_desk()
  tab.click("Twang")
  settle()
  tab.type("Over the edge", "60")
  wait(500ms)
  expect mode(tab) == "Live, skipping cycles to keep up"
  expect tab.texts(css(".length")) == ["going down: 60 mm, 187 Hz", "coming up: 84 mm, 95 Hz"]
  expect tab.texts(css(".swoop-key")) == ["pitch, 38 to 126 Hz"]
  slap = position(tab).words().list()[1].to_int() else panic("there's no slap number")
  expect slaps_shown(tab) - 1 <= slap <= slaps_shown(tab)
}

test "the replay is as slow as it says, and shows the twang and not today's desk" {
  tab = open_desk()
  twang_until_still(tab)
  set_slider(tab, "Over the edge", "60")
  set_slider(tab, "Moment of the twang", "0")
  tab.click("Play")
  wait(4800ms)
  expect mode(tab) == "Replay, 48× slower"
  milliseconds = position(tab).words().list()[3].to_float() else panic("there's no time")
  expect milliseconds.is_near(100.0, 1.0)
  expect tab.texts(css(".length"))[0] == "going down: 120 mm, 47 Hz"
}

test "the film steps from slap to slap, and its last is the last that was counted" {
  tab = open_desk()
  twang_until_still(tab)
  set_slider(tab, "Moment of the twang", "0")
  expect position(tab) == "0.0 ms" and tab.count(css(".flash")) == 0

  // That's a quarter of a period at 46.7 Hz, and then half of one at 32.4 Hz.
  tab.click("Next slap")
  expect position(tab) == "Slap 1 · 20.8 ms" and tab.count(css(".flash")) == 1
  tab.click("Next slap")
  wait(1s)
  expect position(tab) == "Slap 2 · 46.9 ms" and mode(tab) == "Paused"

  tab.type("Moment of the twang", tab.attribute("Moment of the twang", "max") else "")
  expect position(tab).starts_with("Slap {slaps_shown(tab)} ")
  tab.click("Next slap")
  expect position(tab) == "Slap 1 · 20.8 ms"
}

test "the length that's swinging is the one that's lit" {
  tab = open_desk()
  twang_until_still(tab)
  set_slider(tab, "Moment of the twang", "100")
  expect tab.texts(css(".length.active")) == ["going down: 120 mm, 47 Hz"]
  set_slider(tab, "Moment of the twang", "600")
  expect tab.texts(css(".length.active")) == ["coming up: 144 mm, 32 Hz"]
}

test "a new twang restarts a paused camera, which rewinds when that's over" {
  tab = open_desk()
  tab.click("Pause")
  tab.click("Twang")
  wait(500ms)
  expect mode(tab).starts_with("Live")
  wait(5s)
  expect mode(tab).starts_with("Replay") and position(tab).starts_with("Slap 1 ")
}

fn open_with_reduced_motion() -> BrowserTab {
  tab = open_desk()
  tab.set_reduced_motion(true)
  tab.reload()
  tab
}

test "with reduced motion, a twang leaves the camera paused at its first moment" {
  set_time_limit(2m)
  tab = open_with_reduced_motion()
  tab.set_frame_rate(10)
  tab.click("Twang")
  wait(10s)
  expect slaps_shown(tab) == 148 and mode(tab) == "Paused" and position(tab) == "0.0 ms"
  expect tab.texts(css(".length.active")) == ["going down: 120 mm, 47 Hz"]
  tab.click("Next slap")
  expect position(tab) == "Slap 1 · 20.8 ms"
  set_slider(tab, "Moment of the twang", "2400")
  expect position(tab) == "Slap 2 · 50.0 ms" and mode(tab) == "Paused"
}

test "with reduced motion, a playing camera follows a twang, and a paused one only rewinds" {
  tab = open_with_reduced_motion()
  tab.click("Play")
  tab.click("Twang")
  wait(500ms)
  expect mode(tab).starts_with("Live")
  tab.click("Pause")
  expect position(tab).starts_with("Slap ")
  tab.click("Twang")
  wait(500ms)
  expect mode(tab) == "Paused" and position(tab) == "0.0 ms" and is_buzzing(tab)
}

test "with reduced motion, a trick doesn't start the camera" {
  set_time_limit(2m)
  tab = open_with_reduced_motion()
  tab.click(each("The swoop", "A bit of Grieg"))
  for _ in 0..4 {
    wait(150ms)
    expect mode(tab) == "Paused" and position(tab) == "0.0 ms" and is_buzzing(tab)
  }
}

test "a wish for reduced motion counts from when it's made, without a reload" {
  tab = open_desk()
  tab.click("Pause")
  tab.set_reduced_motion(true)
  tab.click("Twang")
  wait(200ms)
  expect mode(tab) == "Paused"
  tab.set_reduced_motion(false)
  tab.click("Twang")
  wait(200ms)
  expect mode(tab).starts_with("Live")
}

test "the live view takes a second and a quarter over each cycle" {
  tab = open_desk()
  tab.click("Twang")
  var halves = ""
  for _ in 0..12 {
    wait(200ms)
    halves += if tab.count(css(".free.up")) == 1 { "^" } else { "_" }
  }

  // It's let go 0.26 s before it lifts, and is then up for 0.74 s and down for 0.51 s.
  expect halves == "_^^^___^^^^_"
}

fn squeak_to_the_end(hold: Str) -> BrowserTab {
  tab = open_desk()
  tab.click("Wooden ruler")
  set_slider(tab, "Over the edge", "5")
  set_slider(tab, "Finger from the edge", hold)
  tab.click("Twang")
  wait(700ms)

  // The replay may not have left its first tick, and a slider that isn't moved does nothing.
  for moment in ["100", "0"] { set_slider(tab, "Moment of the twang", moment) }
  tab
}

test "Next slap shows each slap of a squeak, with the strip on the desk" {
  tab = squeak_to_the_end(each("4", "60"))
  for slap in 1..=8 {
    tab.click("Next slap")
    expect position(tab).starts_with("Slap {slap} ") and tab.count(css(".flash")) == 1
    expect tab.texts(css(".length.active")) == ["going down: 5 mm, 61503 Hz"]
  }
}

test "the replay of a squeak flashes once for each slap" {
  tab = squeak_to_the_end(each("4", "60"))
  tab.click("Play")
  var flashes = 0, was_lit = false
  for _ in 0..200 {
    wait(20ms)
    is_lit = tab.count(css(".flash")) == 1
    if is_lit and not was_lit { flashes += 1 }
    was_lit = is_lit
  }

  expect flashes == 3 and position(tab).starts_with("Slap 3 ")
}
