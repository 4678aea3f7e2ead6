// The dates that have passed, and that she has yet to confirm.
import ./chain { Chain, Household }
import ./days { Day }
import ./rules

pub type Question = exchange(Day) | sale(Size, Day)

pub fn open(chain: Chain, today: Day) -> List<Question> {
  // She's asked about something just when the rules are waiting for it.
  claim result.is_empty() == (chain.households.size < 2 or rules.is_past_confirmed(chain, today))
  claim every day: Day {
    result.has(:exchange(day))
      == (chain.households.size >= 2
        and day == chain.exchange
        and day < today
        and chain.confirmed_exchange != day)
  }

  claim every sale: Size, day: Day {
    result.has(:sale(sale, day))
      == (chain.households.get(sale + 1) is some(seller)
        and seller.pinned == day
        and day < today
        and seller.confirmed_sale != day)
  }

  var found = List<Question>()
  if chain.sale_count() == 0 { return found }
  if chain.exchange < today and chain.confirmed_exchange != chain.exchange {
    found.push(:exchange(chain.exchange))
  }

  for sale in 0..chain.sale_count() {
    seller = chain.seller(sale)
    if seller.pinned is some(day) and day < today and seller.confirmed_sale != day {
      found.push(:sale(sale, day))
    }
  }

  found
}

// Records the date that she was asked about, so a yes can't be taken for any other.
pub fn confirm(edit chain: Chain, question: Question) {
  spec before = old chain
  claim match question {
    :exchange(day) => identical(chain, Chain { ..before, confirmed_exchange: day })
    :sale(sale, day) => identical(chain, Chain { ..before, households: chain.households })
      and chain.households.size == before.households.size
      and every who, household in before.households {
        confirmed_sale = if who == sale + 1 { day } else { household.confirmed_sale }
        identical(chain.households[who], Household { ..household, confirmed_sale })
      }
  }

  match question {
    :exchange(day) => chain.confirmed_exchange = day
    :sale(sale, day) => chain.households[sale + 1].confirmed_sale = day
  }
}
