import test_tabs { css }
import ../model/chain { Household }
import ../model/helpers { buying_first, easy_chain, march, only_on }
import ../page_helpers { open_with, payments }

with test_tabs

test "each payment has its seller's price, and says how long its money is held" {
  var chain = easy_chain()
  chain.households[0].availability = only_on([5])
  chain.households[3].availability = only_on([8])
  chain.households[2].max_nights = 3
  expect payments(open_with(chain)) == [
    "1 Fri 5 Mar Ann Bob 1 Birch Row £200,000 Nothing",
    "2 Fri 5 Mar Bob Cat 2 Cedar Way £350,500 No. 1",
    "3 Mon 8 Mar Cat Dev 3 Dock Lane — No. 2, held 3 nights",
  ]
}

test "no payments are listed without a plan" {
  var chain = easy_chain()
  chain.households[0].availability = only_on([])
  tab = open_with(chain)
  expect tab.count(css(".payments tr")) == 0
  expect tab.is_visible("The payments will be listed here once there’s a plan.")
}

test "a purchase that comes first shows the loan that it needs, and the sale repays that" {
  var chain = buying_first()
  chain.households[1].max_loan = each(150_000, 200_000)
  tab = open_with(chain)
  expect payments(tab) == [
    "1 Fri 12 Mar Bob Cat 2 Cedar Way £400,000 £150,000 borrowed by Bob Nothing",
    "2 Fri 19 Mar Ann Bob 1 Birch Row £300,000 £150,000 repaid by Bob Nothing",
  ]
  expect not tab.has_text(css(".payments .hint"), "the one before")
}

test "no loan is shown for someone who buys first with their own money, or who sells first" {
  var chain = buying_first()
  chain.households[1].own_money = 400_000
  chain.households[1].max_loan = 0
  tab = open_with(chain)
  expect payments(tab) == [
    "1 Fri 12 Mar Bob Cat 2 Cedar Way £400,000 Nothing",
    "2 Fri 19 Mar Ann Bob 1 Birch Row £300,000 Nothing",
  ]
  expect not tab.has_text(css(".payments"), "loan")

  chain = buying_first()
  chain.households[0].notice_days = 0
  expect payments(open_with(chain)) == [
    "1 Mon 1 Mar Ann Bob 1 Birch Row £300,000 Nothing",
    "2 Mon 1 Mar Bob Cat 2 Cedar Way £400,000 No. 1",
  ]
}

test "a payment waits for its payer's sale, wherever that's listed" {
  var chain = buying_first()
  chain.households[2].max_nights = 7
  chain.households.push(Household {
    name: "Dev",
    home: "3 Dock Lane",
    price: 500_000,
    notice_days: 18,
  })

  expect payments(open_with(chain)) == [
    "1 Fri 12 Mar Bob Cat 2 Cedar Way £400,000 £150,000 borrowed by Bob Nothing",
    "2 Fri 19 Mar Ann Bob 1 Birch Row £300,000 £150,000 repaid by Bob Nothing",
    "3 Fri 19 Mar Cat Dev 3 Dock Lane £500,000 No. 1, held 7 nights",
  ]
}

test "one payment can take a loan and repay another" {
  var chain = buying_first()
  edit cat = chain.households[2]
  (cat.own_money, cat.owed, cat.max_loan, cat.max_overlap) = (420_000, 0, 80_000, 1)
  cat.mortgage_expiry = march(11)
  chain.households.push(Household { name: "Dev", home: "3 Dock Lane", price: 500_000 })
  expect payments(open_with(chain)) == [
    "1 Thu 11 Mar Cat Dev 3 Dock Lane £500,000 £80,000 borrowed by Cat Nothing",
    "2 Fri 12 Mar Bob Cat 2 Cedar Way £400,000 £150,000 borrowed by Bob and £80,000 repaid by Cat Nothing",
    "3 Fri 19 Mar Ann Bob 1 Birch Row £300,000 £150,000 repaid by Bob Nothing",
  ]
}
