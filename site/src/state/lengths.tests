// No way of setting a length rounds it. Chromium places a pointer to about 0.0001 mm, and each drag
// here is by an amount that no likely rounding would leave alone.
import test_tabs { BrowserTab, css, wait }
import ../page_helpers {
  amount_of, drag_to, open_desk, overhang_drawn, press_at, scene, set_slider,
}

with test_tabs

fn expect_lengths(tab: BrowserTab, overhang: F64, hold: F64) {
  wait(300ms)  // A swinging strip glides there.
  expect amount_of(tab, "Over the edge").is_near(overhang, 0.001)
  expect overhang_drawn(tab).is_near(overhang, 0.001)
  expect amount_of(tab, "Finger from the edge").is_near(hold, 0.001)
  expect tab.attribute(css(".hand"), "transform") == "translate(-{hold.to_fixed(2)},-2.50)"
}

fn still_or_buzzing_desk(is_buzzing: Bool) -> BrowserTab {
  tab = open_desk()
  tab.set_frame_rate(20)
  if is_buzzing { tab.click("Twang") }
  tab
}

test "a strip that's dragged by either end follows the pointer to a thousandth of a millimeter" {
  set_time_limit(2m)
  tab = still_or_buzzing_desk(each(false, true))
  x = each(-120.263, 100.263)
  press_at(tab, x, 0.0)
  for distance in [-13.374, -13.387, 21.446] {
    drag_to(tab, x + distance, 0.0)
    expect_lengths(tab, 120.0 + distance, 24.0)
  }

  tab.pointer_up()
  expect_lengths(tab, 141.446, 24.0)
}

test "a strip that has slipped from a pull follows the pointer to a thousandth of a millimeter" {
  tab = still_or_buzzing_desk(false)
  press_at(tab, 110.0, 0.0)
  drag_to(tab, 108.263, 45.0)
  drag_to(tab, 108.263 - 13.374, 45.0)
  expect_lengths(tab, 106.626, 24.0)
}

test "a dragged finger follows the pointer to a thousandth of a millimeter" {
  set_time_limit(2m)
  tab = still_or_buzzing_desk(each(false, true))
  press_at(tab, -60.263, -45.0)
  for distance in [13.374, 13.387, -7.446] {
    drag_to(tab, -60.263 - distance, -45.0)
    expect_lengths(tab, 120.0, 24.0 + distance)
  }

  tab.pointer_up()
  expect_lengths(tab, 120.0, 16.554)
}

test "two touches move the strip and the finger at once, and neither undoes the other" {
  set_time_limit(2m)
  tab = still_or_buzzing_desk(true)
  tab.finger_down(scene, -120.0, 0.0, finger: 1)
  tab.finger_down(scene, -60.0, -45.0, finger: 2)
  for step in 1..=3 {
    tab.finger_move(scene, -120.0 - 11.123 * F64(step), 0.0, finger: 1)
    tab.finger_move(scene, -60.0 - 9.214 * F64(step), -45.0, finger: 2)
  }

  expect_lengths(tab, 86.631, 51.642)
}

test "a load stays just where it's dropped" {
  (x, slider) = each((-145.0, "Putty from the tip"), (-105.0, "Coin from the tip"))
  tab = open_desk()
  press_at(tab, x, 26.0)
  drag_to(tab, 83.374, -5.0)
  tab.pointer_up()
  expect amount_of(tab, slider).is_near(36.626, 0.001)
}

test "the sliders keep every digit, and so does swapping the strip and swapping back" {
  tab = still_or_buzzing_desk(each(false, true))
  set_slider(tab, "Over the edge", "87.6543")
  set_slider(tab, "Finger from the edge", "31.2345")
  expect_lengths(tab, 87.6543, 31.2345)
  tab.click("Spoon")
  tab.click("Plastic ruler")
  expect_lengths(tab, 87.6543, 31.2345)
  for slider in ["Putty from the tip", "Putty's weight", "Coin from the tip"] {
    set_slider(tab, slider, "23.4567")
    expect tab.value(slider) == "23.4567"
  }
}

// Steps that are all the same share of the overhang can't have been rounded to any scale.
fn expect_even_steps(tab: BrowserTab, step: fn()) {
  var shares = List<F64>()
  for _ in 0..5 {
    before = amount_of(tab, "Over the edge")
    step()
    shares.push(amount_of(tab, "Over the edge") / before)
  }

  expect shares.all(share => share < 0.999 and share.is_near(shares[0], 1e-9))
}

test "each tap of an arrow slides the strip by the same share" {
  tab = still_or_buzzing_desk(false)
  expect_even_steps(tab, () => {
    tab.key_down("left")
    wait(200ms)
    tab.key_up("left")
    wait(200ms)
  })
}

test "the swoop slides by the same share in each frame" {
  tab = still_or_buzzing_desk(false)
  tab.click("The swoop")
  wait(500ms)
  expect_even_steps(tab, () => wait(50ms))
}
