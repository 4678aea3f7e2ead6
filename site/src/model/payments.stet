// The order in which money moves up the chain.
import ./chain { Chain, Pounds }
import ./days { Day }
import ./planner { Plan }
import ./rules

// The payer and the payee are positions in the chain.
pub data Payment { day: Day, payer: Size, payee: Size, amount: Pounds?, is_paid: Bool }

pub fn in_order(chain: Chain, today: Day, plan: Plan) -> List<Payment> {
  claim result.size == plan.size
  claim every sale, payment in result {
    payment.day == plan[sale]
      and payment.payer == sale
      and payment.payee == sale + 1
      and payment.amount == chain.households[payment.payee].price
  }

  // The payments that are marked as paid are just those in the past, and she has confirmed each.
  claim if rules.works(chain, today, plan) {
    every payment in result {
      payment.is_paid == (payment.day < today)
        and (not payment.is_paid or chain.households[payment.payee].confirmed_sale == payment.day)
    }
  }

  List.filled_by(plan.size, sale => Payment {
    day: plan[sale],
    payer: sale,
    payee: sale + 1,
    amount: chain.seller(sale).price,
    is_paid: chain.is_completed(sale, today),
  })
}

// Anyone who is due money gets it earlier in the list than they pay, and on the same day or before.
pub proof fn nobody_pays_before_being_paid(chain: Chain, today: Day, plan: Plan) {
  require rules.works(chain, today, plan)

  claim if in_order(chain, today, plan) returns payments {
    every i, received in payments {
      every j, paid in payments {
        if received.payee == paid.payer { i < j and received.day <= paid.day }
      }
    }
  }
}
