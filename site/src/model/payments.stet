// The order in which money moves.
import ./chain { Chain, Pounds }
import ./days { Day }
import ./funds
import ./planner { Plan }
import ./rules

pub data Payment {
  day: Day,
  // These are positions in the chain.
  payer: Size,
  payee: Size,
  amount: Pounds?,
  is_paid: Bool,
  // The bridging loan that the payer takes to make this payment, and the one that the payee repays
  // out of it. Either may be 0.
  loan: Pounds,
  repayment: Pounds,
}

pub fn in_order(chain: Chain, today: Day, plan: Plan) -> List<Payment> {
  claim result.size == plan.size
  claim every sale in 0..plan.size {
    any payment in result { payment.payer == sale }
  }

  claim every payment in result {
    payment.payer < plan.size
      and payment.day == plan[payment.payer]
      and payment.payee == payment.payer + 1
      and payment.amount == chain.households[payment.payee].price
      and payment.loan == rules.borrowed(chain.households, plan, payment.payer)
      and payment.repayment == rules.borrowed(chain.households, plan, payment.payee)
  }

  // They're listed by date, and within a day from the bottom up.
  claim every j, later in result {
    every earlier in result[..j] { (earlier.day, earlier.payer) < (later.day, later.payer) }
  }

  // The payments that are marked as paid are just those in the past, and she has confirmed each.
  claim if rules.works(chain, today, plan) {
    every payment in result {
      payment.is_paid == (payment.day < today)
        and (not payment.is_paid or chain.households[payment.payee].confirmed_sale == payment.day)
    }
  }

  List
    .filled_by(plan.size, sale => Payment {
      day: plan[sale],
      payer: sale,
      payee: sale + 1,
      amount: chain.seller(sale).price,
      is_paid: chain.is_completed(sale, today),
      loan: loan_of(chain, plan, sale),
      repayment: loan_of(chain, plan, sale + 1),
    })
    .sorted_by(payment => (payment.day, payment.payer))
}

fn loan_of(chain: Chain, plan: Plan, who: Size) -> Pounds {
  if planner.nights_between(plan, who) >= 0 { return 0 }
  match funds.standing(chain.buyer(who), chain.seller(who)) {
    :covered(loan) | :hindered(:loan(loan, _)) => loan
    :hindered(_) => panic("they can't buy first")
  }
}

// Where the payer's sale is in the list. It's none if they have no sale, or are buying first.
pub fn awaited(ordered: [Payment], payment: Payment) -> Size? {
  claim if result is some(at) {
    at < ordered.size and ordered[at].payee == payment.payer and ordered[at].day <= payment.day
  } else {
    every other in ordered { other.payee != payment.payer or other.day > payment.day }
  }

  ordered.find_where(other => other.payee == payment.payer and other.day <= payment.day)
}

// Anyone who is due money gets it earlier in the list than they pay, and on the same day or before.
// The only exception is someone whose own money and agreed loan meet the price and the cost of
// buying first, and the payment for their sale then repays that loan.
pub proof fn nobody_pays_without_the_money(chain: Chain, today: Day, plan: Plan) {
  require rules.works(chain, today, plan)

  claim if in_order(chain, today, plan) returns payments {
    every i, received in payments {
      every j, paid in payments {
        if received.payee == paid.payer {
          household = chain.households[paid.payer]
          received.repayment == paid.loan
            and if received.day <= paid.day {
              i < j and paid.loan == 0
            } else {
              paid.amount is some(price)
                and received.amount is some(proceeds)
                and household.own_money is some(own_money)
                and household.owed is some(owed)
                and own_money + paid.loan >= price + household.buying_first_cost
                and paid.loan <= household.max_loan
                and (paid.loan == 0 or proceeds - owed >= paid.loan)
            }
        }
      }
    }
  }
}
