import test_tabs { BrowserTab, css, wait }
import ../page_helpers {
  amount_of, drag_to, open_desk, pitch_shown, press_at, set_slider, settle, twang_until_still,
}
import ../rules/helpers { twanged }
import ../rules/setup { Setup }
import ../rules/shape { Bend }

with test_tabs

const bare_pitch = "38.2 Hz"

fn flip(tab: BrowserTab, switch: Str) {
  tab.click(switch)
  settle()
}

test "putty and a coin each lower the pitch, until they're taken off" {
  tab = open_desk()
  flip(tab, "Putty")
  expect pitch_shown(tab) == "21.6 Hz"
  set_slider(tab, "Putty's weight", "25")
  expect pitch_shown(tab) == "15.2 Hz"
  flip(tab, "Coin")
  expect pitch_shown(tab) == "14.9 Hz"
  flip(tab, "Putty")
  expect pitch_shown(tab) == "34.3 Hz"
  flip(tab, "Coin")
  expect pitch_shown(tab) == bare_pitch
}

test "moving a load's slider puts it on, and it's drawn at that place" {
  tab = open_desk()
  set_slider(tab, "Coin from the tip", "45")
  expect tab.is_checked("Coin") and not tab.is_checked("Putty")
  expect tab.attribute(css(".load.coin"), "transform") == "translate(75.00,-2.50) rotate(0.00)"
}

test "a coin's clinks are counted apart from the slaps" {
  tab = open_desk()
  expect tab.count(css(".clinks")) == 0
  flip(tab, "Coin")
  expect tab.texts(css(".clinks")) == ["and 0 coin clinks"]
  tab.click("Twang")
  wait(5s)
  var strip = twanged(Setup { coin: 60.0 }, bend: Bend { amount: 0.9 })
  while strip.state == :swinging { _ = strip.step() }
  expect tab.texts(css(".slaps dd"))
    == ["{strip.contacts}", "{strip.contacts} in all", "and {strip.clinks} coin clinks"]
}

test "the coin can be dragged from the desk to the strip, and off again" {
  tab = open_desk()
  press_at(tab, -105.0, 26.0)
  drag_to(tab, 80.0, -5.0)
  tab.pointer_up()
  expect tab.is_checked("Coin") and amount_of(tab, "Coin from the tip").is_near(40.0, 0.7)
  expect amount_of(tab, "Over the edge") == 120.0
  press_at(tab, 80.0, -5.0)
  drag_to(tab, 80.0, -90.0)
  tab.pointer_up()
  settle()
  expect not tab.is_checked("Coin") and pitch_shown(tab) == bare_pitch
  expect tab.attribute(css(".load.coin"), "transform") == "translate(-105.00,27.00)"
}

test "a load that's being carried is on the strip only while it's near it" {
  set_time_limit(2m)
  tab = open_desk()
  press_at(tab, -105.0, 26.0)

  // These are above the strip, below it, past its tip, and behind a load's farthest place.
  for margin in [-1.0, 1.0] {
    for (x, y) in [
      (80.0, -35.0 - margin),
      (80.0, 18.0 + margin),
      (135.0 + margin, 0.0),
      (-30.0 - margin, 0.0),
    ] {
      drag_to(tab, x, y)
      expect tab.is_checked("Coin") == (margin < 0.0)
    }
  }
}

test "a click on the putty sticks it on, and another takes it off" {
  tab = open_desk()
  flip(tab, css(".load.putty"))
  expect tab.is_checked("Putty") and pitch_shown(tab) == "21.6 Hz"
  flip(tab, css(".load.putty"))
  expect not tab.is_checked("Putty") and pitch_shown(tab) == bare_pitch
}

test "putty that's switched off remembers its weight and its place" {
  tab = open_desk()
  set_slider(tab, "Putty's weight", "25")
  set_slider(tab, "Putty from the tip", "40")
  expect pitch_shown(tab) == "19.6 Hz"
  flip(tab, "Putty")
  expect pitch_shown(tab) == bare_pitch
  expect tab.texts(css("[aria-label='The putty'] .amount")) == ["40.0 mm", "25.0 g"]
  flip(tab, "Putty")
  expect pitch_shown(tab) == "19.6 Hz"
}

test "a coin's clinks stay on the board once it's taken off, until the next twang" {
  set_time_limit(2m)
  tab = open_desk()
  set_slider(tab, "Coin from the tip", "20")
  twang_until_still(tab)
  with_coin: List<Text> = ["78", "78 in all", "and 89 coin clinks"]
  expect tab.texts(css(".slaps dd")) == with_coin
  flip(tab, "Coin")
  expect pitch_shown(tab) == bare_pitch and tab.texts(css(".slaps dd")) == with_coin
  twang_until_still(tab)
  expect tab.texts(css(".slaps dd")) == ["148", "226 in all"]
}
