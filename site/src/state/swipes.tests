// What a finger does on a phone's desk. Scrolling keeps real time, so test/swipes.mjs tries that.
import test_tabs { BrowserTab, css }
import ../page_helpers {
  amount_of, drag_to, is_buzzing, open_slow_desk, press_at, scene, settle_slowly, sideways_phones,
  swipe,
}

with test_tabs

fn scrolled(tab: BrowserTab) -> F64 { -tab.bounding_box(css("main")).y }

test "sliding the ruler, pulling its tip and carrying the coin all work, and scroll nothing" {
  set_time_limit(2m)
  (width, height) = each(sideways_phones)
  tab = open_slow_desk(phone: (width, height))
  swipe(tab, (-120.0, 0.0), (-140.0, -30.0))
  expect amount_of(tab, "Over the edge").is_near(100.0, 0.7)
  swipe(tab, (-105.0, 26.0), (-105.0, -40.0))
  swipe(tab, (-105.0, 26.0), (60.0, -5.0))
  expect tab.is_checked("Coin") and amount_of(tab, "Coin from the tip").is_near(40.0, 0.7)
  swipe(tab, (95.0, 0.0), (95.0, -25.0))
  settle_slowly()
  expect is_buzzing(tab) and scrolled(tab) == 0.0
}

test "near the free end, a finger can still tap and slide, and a mouse can still pull" {
  set_time_limit(2m)
  tab = open_slow_desk(phone: (390, 800))
  swipe(tab, (100.0, -45.0), (80.0, -45.0))
  expect amount_of(tab, "Over the edge").is_near(100.0, 0.7) and not is_buzzing(tab)
  tab.finger_down(scene, 80.0, 40.0)
  tab.finger_up()
  settle_slowly()
  expect is_buzzing(tab)
  press_at(tab, 80.0, -45.0)
  drag_to(tab, 80.0, -25.0)
  settle_slowly()
  expect tab.is_visible("Ready to let go")
}
