// What's in the way of a plan: a household's money, or a conflict with a completed sale.
import ../model/chain { Chain, Household }
import ../model/conflicts { Conflict }
import ../model/days { Day }
import ../model/funds { Hindrance }
import ../model/hindrances
import ./dates { typed_date }
import ./phrases { home, pounds, series }

pub fn why_not_buying_first(chain: Chain, today: Day) -> List<Text> {
  chain.positions().filter_map(who => {
    hindrance = try hindrances.of_household(chain, today, who)
    "{chain.buyer(who).name} can’t buy first, because {because(hindrance, chain.seller(who))}."
  })
}

fn because(hindrance: Hindrance, seller: Household) -> Text {
  match hindrance {
    :blank(figures) => {
      named: List<Text> = figures.map(figure => match figure {
        :own_money => "their money without their sale"
        :owed => "what they owe on their home"
        :own_price => "their own sale price"
        :price_to_pay => "the sale price for {seller.name}"
      })

      "{series(named)} {if named.size == 1 { "is" } else { "are" }} blank"
    }
    :lacks(amount) => "they lack {pounds(amount)} to afford it, including any cost of buying first"
    :loan(needed, agreed) => "they need a loan of {pounds(needed)} and have {pounds(agreed)} agreed"
  }
}

// This heads the list of that sale's conflicts.
pub fn sale_in_conflict(seller: Household, day: Day, today: Day) -> Text {
  "The sale of {home(seller)} completed on {typed_date(day, today)}, which conflicts with:"
}

pub fn conflicting_entry(chain: Chain, today: Day, sale: Size, conflict: Conflict) -> Text {
  buyer = chain.buyer(sale)
  match conflict {
    :exchange => "The exchange date, {typed_date(chain.exchange, today)}, which is later."
    :weeks => "The weeks to look ahead, which end on {typed_date(chain.last_day(), today)}."
    :closed_day => "The calendar, since that isn’t a working day."
    :dates(who) => "The days entered for {chain.households[who].name}, which rule that day out."
    :notice(who) => {
      household = chain.households[who]
      end = typed_date(chain.exchange + household.notice_days, today)
      "The notice for {household.name}, which runs until {end}."
    }
    :mortgage => {
      expiry = typed_date(buyer.mortgage_expiry else panic("there's no offer"), today)
      "The mortgage offer for {buyer.name}, whose last day is {expiry}."
    }
    :nights(gap) => "The nights that {buyer.name} will rent, since the limit is {buyer.max_nights} and the gap was {gap}."
    :overlap(gap) => {
      seller = chain.seller(sale)
      "The nights that {seller.name} will own both homes, since the limit is {seller.max_overlap} and the gap was {gap}."
    }
    :earlier_sale(earlier) =>
      "The sale of {home(chain.seller(earlier))}, which had to complete first."
  }
}
