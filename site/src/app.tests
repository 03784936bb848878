import test_tabs { css, open_tab, wait }

with test_tabs

test "a twang blurs the ruler until it dies away" {
  tab = open_tab("/")
  expect tab.count(css(".blur")) == 0
  tab.click("Twang")
  wait(200ms)
  expect tab.count(css(".blur")) == 1
  wait(5s)
  expect tab.count(css(".blur")) == 0
}
