// Follows the example in README.md, step by step. If one changes, change the other.
import clock { FakeClock }
import test_tabs { BrowserTab, css, open_tab }
import ./model/days
import ./page_helpers { choose, headline, payments }

fn add_household(tab: BrowserTab, entries: [(Text, Text)]) {
  tab.click("Add household")
  for (field, typed) in entries { tab.type(field, typed) }
  tab.click("Save")
}

test "README.md's example runs as shown, whatever today's date is" with test_tabs {
  set_time_limit(2m)

  // These are a Friday, a Christmas Day that's a Saturday, and the example's own exchange date.
  today = each(days.of(2027, 1, 8), days.of(2032, 12, 25), days.of(2099, 3, 2))
  with Clock = FakeClock { ms: today * 86_400_000 } {
    tab = open_tab("/")
    choose(tab, "Start a new chain")
    expect tab.value(css("#exchange")) == "{days.date(today)}"
    tab.type(css("#exchange"), "2099-03-02")
    tab.click("Save")

    (home, price) = ("Home they’re selling", "Sale price (£)")
    add_household(tab, [("Name", "Ann"), (css("#expiry"), "2099-03-06")])
    add_household(tab, [("Name", "Bob"), (home, "1 Birch Row"), (price, "300,000")])
    add_household(tab, [
      ("Name", "Cat"),
      (home, "2 Cedar Way"),
      (price, "400,000"),
      (css("#notice"), "7"),
    ])
    expect headline(tab) == "No plan works yet"
    expect tab.texts(css(".request strong, .request span")) == [
      "Cat",
      "Shorten notice to 4 days",
      "Ann",
      "Get the mortgage offer extended to Mon 9 Mar",
      "Bob",
      "Rent for 3 nights between homes",
    ]

    tab.click("Agreed: option 3")
    expect headline(tab) == "Two moving days: Friday 6 March and Monday 9 March"
    expect payments(tab) == [
      "1 Fri 6 Mar Ann Bob 1 Birch Row £300,000 Nothing",
      "2 Mon 9 Mar Bob Cat 2 Cedar Way £400,000 No. 1, held 3 nights",
    ]
  }
}
