import test_tabs { css, open_tab, wait }
import ./model/helpers { easy_chain }
import ./page_helpers { dates, headline, open_with, pins }

with test_tabs

test "a first visit shows an example, with who bridges its gap" {
  tab = open_tab("/")
  expect headline(tab) == "Two moving days: Friday 9 April and Wednesday 14 April"
  expect dates(tab) == ["Fri 9 Apr", "Fri 9 Apr", "Wed 14 Apr", "Wed 14 Apr"]
  expect tab.texts(css(".plot:has(.bridging)")) == ["The Okafors 14 Mill Lane Renting for 5 nights"]
}

test "a proposed date is pinned by one click, outlasts a reload, and is unpinned by another" {
  tab = open_tab("/")
  tab.click("Pin Wed 14 Apr for 8 Orchard Rise")
  tab.reload()
  expect pins(tab) == ["Wed 14 Apr"]
  tab.click("Pin Wed 14 Apr for 8 Orchard Rise")
  expect pins(tab).is_empty()
}

test "pinning or clearing every date is one step to undo" {
  tab = open_tab("/")
  expect tab.is_disabled("Undo")
  tab.click("Pin all dates")
  expect pins(tab) == ["Fri 9 Apr", "Fri 9 Apr", "Wed 14 Apr", "Wed 14 Apr"]
  tab.click("Clear pins")
  expect pins(tab).is_empty()
  tab.click("Undo")
  expect pins(tab).size == 4
  tab.press("ctrl+z")
  expect pins(tab).is_empty() and tab.is_disabled("Undo")
  tab.press("ctrl+shift+z")
  expect pins(tab).size == 4
}

test "undo can't erase what another tab has done" {
  (first, second) = (open_tab("/"), open_tab("/"))
  first.click("Pin Fri 9 Apr for 14 Mill Lane")
  second.click("Pin Wed 14 Apr for 8 Orchard Rise")
  expect pins(first) == ["Fri 9 Apr", "Wed 14 Apr"]
  expect first.is_disabled("Undo")
}

test "a page that's left open overnight stops proposing yesterday" {
  tab = open_with(easy_chain(), zone: "Pacific/Kiritimati")  // It's 11 at night there.
  expect headline(tab) == "Everyone moves on Monday 1 March 2027"
  wait(61m)
  expect headline(tab) == "Everyone moves on Tuesday 2 March 2027"
}
