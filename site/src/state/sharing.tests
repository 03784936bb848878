import test_tabs { BrowserTab, css, in_row, role, wait }
import ../page_helpers {
  delete_take, is_buzzing, names_shown, open_slow_desk, overhang_shown, pitch_shown, play_out,
  press_at, record_twang, rename_take, set_slider, settle_slowly, shelf_shown, slaps_shown,
  total_shown,
}

with test_tabs

const odd_name = "Boing & <b>zoë</b> #1?"
const play_sent = css(".sent button", text: "Play take")

// Copies a take's link, and returns it without the site's name.
fn link_to(tab: BrowserTab, name: Str) -> Text {
  tab.click(in_row(name, "Copy link"))
  address = tab.copied() else panic("nothing was copied")
  expect address.starts_with("http") and tab.has_text(css(".toasts"), "The link is copied.")
  "/#{address.cut('#').1 else panic("it has no take")}"
}

fn short_link(browser: Str) -> Text {
  tab = open_slow_desk(browser: browser)
  tab.click("Wooden ruler")
  record_twang(tab, 1s)
  link_to(tab, "Take 1")
}

fn press_keep(tab: BrowserTab) -> Text {
  tab.click("Keep")
  settle_slowly()
  tab.texts(css(".sent [role=status]")).join("")
}

test "a link carries a take and its name to another browser, which keeps it once" {
  set_time_limit(2m)
  tab = open_slow_desk()
  record_twang(tab, 6s)
  rename_take(tab, "Take 1", odd_name)
  address = link_to(tab, odd_name)
  expect tab.copied() is some(whole) and whole.size < 500

  friend = open_slow_desk(address: address, browser: "friend")
  expect friend.is_visible("Sent to you")
  expect friend.texts(css(".sent .summary")) == ["{odd_name} 3.9 s · 148 slaps"]
  expect total_shown(friend) == "0 in all" and shelf_shown(friend) == []
  friend.click("Play take")
  play_out(friend)
  expect slaps_shown(friend) == 148 and shelf_shown(friend) == []
  expect press_keep(friend) == "“{odd_name}” is on the shelf below."
  expect total_shown(friend) == "148 in all"

  again = open_slow_desk(address: address, browser: "friend")
  expect press_keep(again) == "It's already on the shelf, as “{odd_name}”."
  expect shelf_shown(again) == ["{odd_name} 3.9 s · 148 slaps"]
  again.click(play_sent)
  expect again.count("Stop") == 1
}

test "a take and its link hold a strip that's slid in past 30 mm" {
  set_time_limit(2m)
  (overhang, hertz, seconds, slaps) = each((20, "575.3 Hz", 0.9, 545), (5, "1551.9 Hz", 0.3, 469))
  tab = open_slow_desk()
  set_slider(tab, "Over the edge", "{overhang}")
  record_twang(tab, 2s)
  address = link_to(tab, "Take 1")
  tab.reload()
  settle_slowly()
  expect shelf_shown(tab) == ["Take 1 {seconds} s · {slaps} slaps"]

  friend = open_slow_desk(address: address, browser: "friend")
  friend.click("Play take")
  play_out(friend)
  expect overhang_shown(friend) == "{overhang}.0 mm" and pitch_shown(friend) == hertz
  expect total_shown(friend) == "{slaps} in all"
}

test "30 seconds of dragging, with a twang each second, adds the same slaps in another browser" {
  set_time_limit(5m)
  tab = open_slow_desk()
  tab.set_frame_rate(5)
  tab.click("Record")
  press_at(tab, -60.0, 30.0)
  for frame in 0..153 {
    if frame % 5 == 0 and frame < 150 { tab.press("t") }
    tab.point_at(css(".scene"), -80.0 + 50.0 * (F64(frame) / 1.5).sin(), 30.0)
    wait(200ms)
  }

  tab.pointer_up()
  slaps = total_shown(tab).words().list()[0]
  expect shelf_shown(tab) == ["Take 1 30.0 s · {slaps} slaps"]

  // A strip that wasn't dragged would slap about 1,150 times.
  expect (slaps.replace(",", "").to_int() else 0) > 1500
  friend = open_slow_desk(address: link_to(tab, "Take 1"), browser: "friend")
  friend.set_frame_rate(4)
  expect friend.texts(css(".sent .summary")) == shelf_shown(tab)
  tab.close()
  friend.click("Play take")
  wait(31s)
  expect total_shown(friend) == "{slaps} in all" and friend.is_visible("Play take")
}

test "until a button is pressed, nothing moves and nothing is stored" {
  friend = open_slow_desk(address: short_link("sender"), browser: "friend")
  before = friend.screen()
  wait(2s)
  expect friend.screen() == before and pitch_shown(friend) == "38.2 Hz"
  expect friend.stored_keys(:local) == ["sound"]
  friend.visit("/")
  settle_slowly()
  expect shelf_shown(friend) == [] and not friend.is_visible("Sent to you")
}

test "playing a take that was sent starts the slow motion" {
  friend = open_slow_desk(address: short_link("sender"), browser: "friend")
  friend.click("Play take")
  settle_slowly()
  expect pitch_shown(friend) == "87.5 Hz" and friend.texts(css(".mode"))[0].starts_with("Live")
}

test "keeping a take again leaves the name that it's been given" {
  tab = open_slow_desk(address: short_link("sender"))
  _ = press_keep(tab)
  rename_take(tab, "Take 1", "Mine")
  expect press_keep(tab) == "It's already on the shelf, as “Mine”." and names_shown(tab) == ["Mine"]
}

test "a link that's cut short gets a sentence and no take, and the desk still works" {
  set_time_limit(2m)
  address = short_link("sender")
  tab = open_slow_desk(address: each(address[..address.size - 10], "/#take=", "/#%E0%"))
  expect tab.texts(role(:alert))
    == ["This link is damaged, so its take can't be played. Ask for it to be sent again."]

  expect not tab.is_visible("Sent to you") and not tab.is_visible("Keep")
  tab.click("Twang")
  wait(5s)
  expect slaps_shown(tab) == 148
}

test "a link can be opened in a tab that's already playing another" {
  tab = open_slow_desk(address: short_link("first"))
  _ = press_keep(tab)
  second = short_link("second")
  tab.click(play_sent)
  settle_slowly()
  tab.visit(second)
  settle_slowly()
  expect not is_buzzing(tab) and tab.texts(css(".sent [role=status]")).join("") == ""
  _ = press_keep(tab)
  expect names_shown(tab) == ["Take 1", "Take 1"]
}

test "a link that's pasted into a tab is brought into view" {
  set_time_limit(2m)
  tab = open_slow_desk()
  tab.resize(each(390, 1280), 600)
  record_twang(tab, 300ms)
  tab.visit(link_to(tab, "Take 1"))
  wait(1s)
  expect tab.bounding_box(css(".sent")).y >= 0.0
}

test "Keep refuses while the shelf is full" {
  set_time_limit(3m)
  tab = open_slow_desk(address: short_link("sender"))
  for _ in 0..12 { record_twang(tab, 100ms) }
  twelve = shelf_shown(tab)
  expect press_keep(tab) == "The shelf is full, since it holds 12 takes. Delete one to make room."
  expect shelf_shown(tab) == twelve
  delete_take(tab, "Take 3")
  _ = press_keep(tab)
  expect shelf_shown(tab)[0].starts_with("Take 1 1.0 s") and shelf_shown(tab).size == 12
}

test "a take that the browser won't store can still be played and sent" {
  tab = open_slow_desk()
  tab.set_storage_full(true)
  record_twang(tab, 500ms)
  slaps = slaps_shown(tab)
  tab.click("Play take")
  play_out(tab)
  expect slaps > 0 and total_shown(tab) == "{2 * slaps} in all"

  friend = open_slow_desk(address: link_to(tab, "Take 1"), browser: "friend")
  expect friend.texts(css(".sent .summary")) == shelf_shown(tab)
  friend.set_storage_full(true)
  expect press_keep(friend).starts_with("This browser won't store")
}
