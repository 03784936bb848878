import test_tabs { BrowserTab, css, in_row, wait }
import ../page_helpers {
  delete_take, is_buzzing, names_shown, open_slow_desk, play_out, record_twang, rename_take,
  settle_slowly, shelf_shown, total_shown,
}

with test_tabs

const full = "The shelf is full, since it holds 12 takes. Delete one to make room."

// Each is longer than the last, so that they can be told apart.
fn record_takes(tab: BrowserTab, count: Int) {
  for i in 1..=count { record_twang(tab, 100ms * i) }
}

test "a take can be renamed, and typing its name doesn't play the strip" {
  tab = open_slow_desk()
  record_takes(tab, 2)
  total = total_shown(tab)
  rename_take(tab, "Take 1", " Test 19 ")
  expect names_shown(tab) == ["Take 2", "Test 19"] and total_shown(tab) == total
  record_takes(tab, 1)
  tab.reload()
  settle_slowly()
  expect names_shown(tab) == ["Take 1", "Take 2", "Test 19"]
}

test "a name that's empty or too long isn't saved" {
  tab = open_slow_desk()
  record_takes(tab, 1)
  rename_take(tab, "Take 1", each("", "  ", "x".repeat(41)))
  expect tab.is_disabled("Save") and tab.is_visible("A name has 1 to 40 characters.")
  tab.click("Cancel")
  expect names_shown(tab) == ["Take 1"]
}

test "Delete asks first, and stops the take if it's playing" {
  tab = open_slow_desk()
  record_twang(tab, 3s)
  tab.click("Play take")
  tab.click("Delete")
  expect tab.is_visible("Delete “Take 1”?")
  tab.click("Cancel")
  settle_slowly()
  expect names_shown(tab) == ["Take 1"] and is_buzzing(tab)
  delete_take(tab, "Take 1")
  expect names_shown(tab) == [] and not is_buzzing(tab)
  tab.reload()
  settle_slowly()
  expect tab.has_text(css(".shelf"), "No takes yet.")
}

test "tabs share a shelf of twelve, and a deleted take's number is used again" {
  set_time_limit(3m)
  (tab, other) = (open_slow_desk(), open_slow_desk())
  record_takes(tab, 1)
  record_takes(other, 1)
  expect names_shown(tab) == names_shown(other) == ["Take 2", "Take 1"]
  record_takes(tab, 10)
  twelve = shelf_shown(other)
  other.click("Record")
  expect other.is_visible(full) and other.is_visible("Record") and twelve.size == 12
  delete_take(tab, "Take 3")
  expect not other.is_visible(full)
  record_takes(other, 1)
  expect names_shown(tab)[0] == "Take 3"
  expect shelf_shown(tab)[1..] == twelve.filter(row => not row.starts_with("Take 3 "))
}

test "if another tab fills the shelf during a recording, that take is kept too" {
  set_time_limit(3m)
  (tab, other) = (open_slow_desk(), open_slow_desk())
  record_takes(tab, 11)
  other.click("Record")
  other.click("Twang")

  // Pressing Record again at once doesn't find room that the twelfth is about to take.
  tab.click("Record")
  tab.click("Twang")
  settle_slowly()
  tab.click("Stop")
  tab.click("Record")
  settle_slowly()
  expect tab.is_visible("Record") and names_shown(other).size == 12
  other.click("Stop")
  settle_slowly()
  expect names_shown(tab).size == 13 and names_shown(tab)[0] == "Take 13"
}

test "tabs that record, rename and delete at the same moment lose nothing" {
  set_time_limit(2m)
  tabs = [open_slow_desk(), open_slow_desk(), open_slow_desk(), open_slow_desk()]
  record_takes(tabs[0], 2)
  for button in ["Record", "Twang"] {
    for tab in tabs[..2] { tab.click(button) }
  }

  tabs[2].click(in_row("Take 1", "Rename"))
  tabs[2].type("Name", "First")
  tabs[3].click(in_row("Take 2", "Delete"))
  settle_slowly()
  for tab in tabs[..2] { tab.click("Stop") }
  tabs[2].click("Save")
  tabs[3].click(css("dialog button", text: "Delete"))
  wait(1s)
  shown = shelf_shown(tabs[0])
  expect shown.size == 3 and shown[2].starts_with("First ")
  for tab in tabs { expect shelf_shown(tab) == shown }
}

test "a take goes on playing when another tab renames it, and stops when that deletes it" {
  (tab, other) = (open_slow_desk(), open_slow_desk())
  record_twang(tab, 3s)
  tab.click("Play take")
  rename_take(other, "Take 1", "Boing")
  expect tab.is_visible(in_row("Boing", "Stop")) and is_buzzing(tab)
  delete_take(other, "Boing")
  expect not is_buzzing(tab)
}

test "whenever a hidden tab's take is deleted, it stops, and adds just the slaps that it had played" {
  set_time_limit(3m)
  (tab, other) = (open_slow_desk(), open_slow_desk())
  record_twang(tab, 2s)
  tab.click("Play take")
  wait(each(0s, 300ms, 1900ms))
  tab.hide()
  played = total_shown(tab)
  wait(each(0s, 3s))
  delete_take(other, "Take 1")
  wait(each(0s, 1750ms))
  tab.show()
  for _ in 0..2 {
    settle_slowly()
    expect not is_buzzing(tab) and total_shown(tab) == played
  }
}

test "a take that couldn't be stored outlasts another tab's changes, and is stored with the next" {
  (tab, other) = (open_slow_desk(), open_slow_desk())
  tab.set_storage_full(true)
  record_takes(tab, 1)
  rename_take(tab, "Take 1", "Unstored")
  tab.set_storage_full(false)
  record_takes(other, 1)
  expect names_shown(tab).sorted() == ["Take 1", "Unstored"] and names_shown(other) == ["Take 1"]
  record_takes(tab, 1)
  expect names_shown(other).size == 3 and not tab.has_text(css(".shelf"), "won't store")
}

test "a take that this page can't make sense of isn't passed over in silence" {
  tab = open_slow_desk()
  readable = each(0, 1)
  record_takes(tab, readable)
  tab.store_file("takes/7", each("", "\{\}", "not a take").bytes)
  tab.reload()
  settle_slowly()
  expect names_shown(tab).size == readable
    and tab.texts(css(".shelf > p")) == [
      "This page couldn't read the shelf, so takes may be missing. Reloading may bring them back.",
    ]
}

// Stores a take just as the earlier releases did.
fn store_old_take(tab: BrowserTab, key: Str, id: Int, name: Str, turn: Int) {
  tape = `{"setup":{"strip":"plastic_ruler","overhang":120,"hold":24},`
    + `"first_pull":{"half":"down","amount":0.9},`
    + `"cues":[{"tick":100,"move":{"slide":61.7}}],"ticks":4800}`
  item = "\{\"id\":{id},\"name\":\"{name}\",\"tape\":{tape},\"slaps\":10\}"
  tab.store_file("takes/{key}", "\{\"item\":{item},\"turn\":{turn}\}".bytes)
}

test "takes that earlier releases stored are listed, played, renamed and deleted, under any key" {
  set_time_limit(2m)
  tab = open_slow_desk()
  store_old_take(tab, "7", 7, "First", 1)
  store_old_take(tab, "9", 9, "Second", 2)

  // These two were added to an unread shelf, by a clock that was far ahead.
  store_old_take(tab, "7-4000000000000", 7, "Kept again", 4_000_000_000_000)
  store_old_take(tab, "8-4000000000001", 8, "Third", 4_000_000_000_001)
  tab.reload()
  settle_slowly()
  expect names_shown(tab) == ["Third", "Second", "First"] and tab.count(css(".shelf > p")) == 0
  tab.click(in_row("First", "Play take"))
  play_out(tab)
  expect total_shown(tab) == "10 in all"

  record_takes(tab, 1)
  rename_take(tab, "Second", "By id")
  rename_take(tab, "Third", "By time")
  delete_take(tab, "First")
  tab.reload()
  settle_slowly()
  expect names_shown(tab) == ["Take 1", "By time", "By id"]
}
