// Names each completed sale that stops the chain, and the entries that it conflicts with.
import ../desk
import ../model/chain { Chain }
import ../model/conflicts { Conflict }
import ../model/days { Day }
import ../wording { home, typed_date }

pub view Conflicts() {
  for sale, found in desk.sale_conflicts key sale {
    if found.is_empty() { continue }
    seller = desk.chain.households.get(sale + 1) else continue
    day = seller.pinned else continue
    <div class="conflicts">
      <p>
        "The sale of {home(seller)} completed on {typed_date(day, desk.today)}, which conflicts with:"
      </p>
      <ul>
        for i, conflict in found key i {
          <li>{describe(desk.chain, desk.today, sale, conflict)}</li>
        }
      </ul>
    </div>
  }
}

fn describe(chain: Chain, today: Day, sale: Size, conflict: Conflict) -> Text {
  buyer = chain.buyer(sale)
  match conflict {
    :exchange => "The exchange date, {typed_date(chain.exchange, today)}, which is later."
    :weeks => "The weeks to look ahead, which end on {typed_date(chain.last_day(), today)}."
    :closed_day => "The calendar, since that isn’t a working day."
    :dates(who) => "The days entered for {chain.households[who].name}, which rule that day out."
    :notice(who) => {
      household = chain.households[who]
      end = typed_date(chain.exchange + household.notice_days, today)
      "The notice for {household.name}, which runs until {end}."
    }
    :mortgage => {
      expiry = typed_date(buyer.mortgage_expiry else panic("there's no offer"), today)
      "The mortgage offer for {buyer.name}, whose last day is {expiry}."
    }
    :nights(gap) => "The nights that {buyer.name} will rent, since the limit is {buyer.max_nights} and the gap was {gap}."
    :overlap(gap) => {
      seller = chain.seller(sale)
      "The nights that {seller.name} will own both homes, since the limit is {seller.max_overlap} and the gap was {gap}."
    }
    :earlier_sale(earlier) =>
      "The sale of {home(chain.seller(earlier))}, which had to complete first."
  }
}
