import test_tabs { wait }
import ../page_helpers {
  amount_of, is_buzzing, open_desk, overhang_shown, pitch_shown, pressed_trick, set_slider, settle,
  slaps_shown,
}

with test_tabs

test "the swoop slides in, the dive slides out, and each ends by itself" {
  (trick, first, last) = each(("The swoop", 135.0, 35.0), ("The dive", 46.9, 135.0))
  tab = open_desk()
  tab.click(trick)
  wait(100ms)
  expect is_buzzing(tab) and amount_of(tab, "Over the edge").is_near(first, 1.5)
  expect tab.texts(pressed_trick) == [trick]
  wait(2s)
  expect amount_of(tab, "Over the edge").is_near(last, 0.01) and tab.count(pressed_trick) == 0
}

test "the tune begins with G, A and B flat, on any strip" {
  tab = open_desk()
  tab.click(each("Plastic ruler", "Spoon"))
  tab.click("A bit of Grieg")
  wait(150ms)
  for hertz in ["98.0 Hz", "110.0 Hz", "116.5 Hz"] {
    expect pitch_shown(tab) == hertz and is_buzzing(tab)
    wait(230ms)
  }
}

test "a trick stops when its button is pressed again" {
  tab = open_desk()
  tab.click("The wobble")
  wait(500ms)
  tab.click("The wobble")
  settle()
  expect not is_buzzing(tab) and tab.count(pressed_trick) == 0
}

test "a trick gives way to the player, and can be started again" {
  tab = open_desk()
  tab.click("A bit of Grieg")
  wait(500ms)
  set_slider(tab, "Over the edge", "150")
  wait(500ms)
  expect amount_of(tab, "Over the edge") == 150.0 and tab.count(pressed_trick) == 0
  tab.click("A bit of Grieg")
  wait(150ms)
  expect pitch_shown(tab) == "98.0 Hz"
}

test "the swoop and the tune end where they always have, even from a strip that's slid right in" {
  set_time_limit(2m)
  tab = open_desk()
  set_slider(tab, "Over the edge", each("120", "5"))
  tab.click("The swoop")
  wait(4s)
  expect overhang_shown(tab) == "35.0 mm" and pitch_shown(tab) == "285.6 Hz"
  tab.click("A bit of Grieg")
  wait(10s)
  expect pitch_shown(tab) == "174.6 Hz" and slaps_shown(tab) == 428
}

test "a trick goes on when the player moves the finger" {
  tab = open_desk()
  tab.click("The swoop")
  wait(500ms)
  set_slider(tab, "Finger from the edge", "60")
  expect tab.texts(pressed_trick) == ["The swoop"]
  wait(2s)
  expect overhang_shown(tab) == "35.0 mm" and pitch_shown(tab) == "131.1 Hz"
}
