import test_tabs { css }
import ../model/helpers { easy_chain, only_on }
import ../page_helpers { open_with }

with test_tabs

test "each payment has its seller's price, and says how long its money is held" {
  var chain = easy_chain()
  chain.households[0].availability = only_on([5])
  chain.households[3].availability = only_on([8])
  chain.households[2].max_nights = 3
  expect open_with(chain).texts(css(".payments tbody tr:has(td + td)")) == [
    "1 Fri 5 Mar Ann Bob 1 Birch Row £200,000 Nothing",
    "2 Fri 5 Mar Bob Cat 2 Cedar Way £350,500 No. 1",
    "3 Mon 8 Mar Cat Dev 3 Dock Lane — No. 2, held 3 nights",
  ]
}

test "no payments are listed without a plan" {
  var chain = easy_chain()
  chain.households[0].availability = only_on([])
  tab = open_with(chain)
  expect tab.count(css(".payments tr")) == 0
  expect tab.is_visible("The payments will be listed here once there’s a plan.")
}
