import test_tabs { css, open_tab }

with test_tabs

test "a first visit shows an example, with who bridges its gap" {
  tab = open_tab("/")
  expect tab.texts(css("h1")) == ["Two moving days: Friday 9 April and Wednesday 14 April"]
  expect tab.texts(css(".street .tag")) == ["Fri 9 Apr", "Fri 9 Apr", "Wed 14 Apr", "Wed 14 Apr"]
  expect tab.texts(css(".plot:has(.bridging)")) == ["The Okafors 14 Mill Lane Renting for 5 nights"]
}

test "a proposed date is pinned by one click, and unpinned by another" {
  tab = open_tab("/")
  tab.click("Pin Wed 14 Apr for 8 Orchard Rise")
  expect tab.texts(css(".street [aria-pressed=true]")) == ["Wed 14 Apr"]
  tab.click("Pin Wed 14 Apr for 8 Orchard Rise")
  expect tab.count(css(".street [aria-pressed=true]")) == 0
}
