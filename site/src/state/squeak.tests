// Sliding a strip right in, and back out.
import test_tabs { css, wait }
import ../page_helpers {
  amount_of, drag_to, is_buzzing, open_desk, overhang_drawn, overhang_shown, pitch_shown, press_at,
  set_slider, settle, slaps_shown, swipe, total_shown, twang_until_still,
}

with test_tabs

test "the pitch climbs on below 30 mm" {
  tab = open_desk()
  set_slider(tab, "Over the edge", "30")
  twang_until_still(tab)
  expect pitch_shown(tab) == "352.2 Hz" and slaps_shown(tab) == 529
  set_slider(tab, "Over the edge", "20")
  twang_until_still(tab)
  expect pitch_shown(tab) == "575.3 Hz" and slaps_shown(tab) == 545
  set_slider(tab, "Over the edge", "15")
  twang_until_still(tab)
  expect pitch_shown(tab) == "769.7 Hz"
    and slaps_shown(tab) == 535
    and total_shown(tab) == "1,609 in all"
}

test "another strip keeps a short overhang, unless it's the spoon" {
  tab = open_desk()
  set_slider(tab, "Over the edge", "22.5")
  tab.click("Hacksaw blade")
  expect overhang_shown(tab) == "22.5 mm"
  twang_until_still(tab)
  expect pitch_shown(tab) == "413.0 Hz" and slaps_shown(tab) == 621
  set_slider(tab, "Over the edge", "25")
  tab.click("Wooden ruler")
  twang_until_still(tab)
  expect pitch_shown(tab) == "1016.2 Hz" and slaps_shown(tab) == 635
  tab.click("Spoon")
  expect overhang_shown(tab) == "55.0 mm" and tab.attribute("Over the edge", "min") == "55"
}

test "a ruler stays where the spoon had to move out to" {
  tab = open_desk()
  set_slider(tab, "Over the edge", "5")
  set_slider(tab, "Finger from the edge", "4")
  tab.click("Spoon")
  settle()
  expect overhang_shown(tab) == "55.0 mm"
  tab.click("Plastic ruler")
  settle()
  expect overhang_shown(tab) == "55.0 mm"
  twang_until_still(tab)
  expect pitch_shown(tab) == "206.6 Hz" and slaps_shown(tab) == 617
}

test "a swoop carries on up through 30 mm, on the board and in both pictures" {
  tab = open_desk()
  tab.click("Twang")
  wait(1s)
  expect pitch_shown(tab) == "38.2 Hz"
  tab.type("Over the edge", "20")
  var pitches = List<F64>()
  while is_buzzing(tab) {
    pitches.push(pitch_shown(tab).cut(' ').0.to_float() else panic("it isn't a pitch"))
    wait(17ms)
  }

  expect pitches == pitches.sorted() and pitches.any(hertz => 352.2 < hertz < 575.0)
  expect pitch_shown(tab) == "575.3 Hz" and 435 <= slaps_shown(tab) <= 445
  expect overhang_drawn(tab) == 20.0
  expect tab.texts(css(".swoop-key")) == ["pitch, 38 to 575 Hz"]
  set_slider(tab, "Moment of the twang", "72000")
  expect tab.texts(css(".length")) == ["going down: 20 mm, 1680 Hz", "coming up: 44 mm, 347 Hz"]
}

test "the arrows slide a strip in to 5 mm, and all the way back out" {
  set_time_limit(2m)
  tab = open_desk()
  tab.set_frame_rate(20)
  for (key, end) in [("left", "5.0 mm"), ("right", "220.0 mm")] {
    tab.key_down(key)
    wait(4500ms)
    tab.key_up(key)
    expect overhang_shown(tab) == end
  }
}

test "the arrows, a drag and the slider all take a buzzing strip to 5 mm" {
  set_time_limit(2m)
  tab = open_desk()
  set_slider(tab, "Over the edge", "6")
  set_slider(tab, "Finger from the edge", "60")
  tab.click("Twang")
  match each("arrow", "drag", "slider") {
    "arrow" => tab.key_down("left")
    "drag" => {
      press_at(tab, -120.0, 0.0)
      drag_to(tab, -150.0, 0.0)
    }
    else => tab.type("Over the edge", tab.attribute("Over the edge", "min") else "")
  }

  wait(700ms)
  expect is_buzzing(tab) and overhang_shown(tab) == "5.0 mm" and pitch_shown(tab) == "316.2 Hz"
}

test "on a phone, a strip that's dragged right in can be taken hold of and dragged out" {
  set_time_limit(3m)
  tab = open_desk()
  tab.resize(390, 800)

  // The hand and the loads can all be crowded at the tip.
  is_crowded = each(false, true)
  if is_crowded {
    set_slider(tab, "Finger from the edge", "4")
    set_slider(tab, "Putty's weight", "30")
    for load in ["Putty", "Coin"] { set_slider(tab, "{load} from the tip", "12") }
  }

  // These are by its shaft, from just past its tip, and by its tip or the corner of that.
  for (x, y) in [(-80.0, 0.0), (20.0, 0.0), if is_crowded { (1.0, 9.0) } else { (3.0, -2.0) }] {
    swipe(tab, (60.0, 0.0), (-100.0, 0.0))
    expect overhang_shown(tab) == "5.0 mm"
    swipe(tab, (x, y), (x + 110.0, y))
    expect amount_of(tab, "Over the edge").is_near(115.0, 0.7) and slaps_shown(tab) == 0
  }
}
