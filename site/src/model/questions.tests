import ./concessions { Goal }
import ./helpers { due_to_complete, february, march }
import ./horizon
import ./openings
import ./planner
import ./slow_model { doubtful_case, is_in_doubt, small_case }

test "exchange is asked about first, and each answer settles its own question" {
  var chain = due_to_complete()
  chain.pin(1, march(1))
  expect open(chain, february(15)) == []
  expect open(chain, march(1)) == [:exchange(february(15)), :sale(0, february(26))]
  confirm(edit chain, :sale(0, february(26)))
  expect open(chain, march(2)) == [:exchange(february(15)), :sale(1, march(1))]
  confirm(edit chain, :exchange(february(15)))
  expect open(chain, march(1)) == []
}

test "a confirmation of some other date, as in a file that's been edited, doesn't count" {
  var chain = due_to_complete()
  chain.confirmed_exchange = february(12)
  chain.households[1].confirmed_sale = february(25)
  expect open(chain, march(1)) == [:exchange(february(15)), :sale(0, february(26))]
}

test "nothing is asked of a chain that has no sale" {
  var chain = due_to_complete()
  chain.households.truncate(each(0, 1))
  expect open(chain, march(1)) == []
}

test "nothing is offered while a date is in doubt, and the answers give back the whole plan" {
  var withheld = 0
  for seed in 0..1000 {
    var (chain, today) = doubtful_case(seed)
    asked = open(chain, today)
    expect asked.is_empty() == not is_in_doubt(chain, today)
    for question in asked {
      expect planner.best_plan(chain, today) is none
      expect Goal.all.all(goal => concessions.shortlist(chain, today, goal).is_empty())
      expect horizon.look_further(chain, today, none) is none
      expect openings.pinnable_days(chain, today) == List.filled(chain.sale_count(), [])
      confirm(edit chain, question)
    }

    plan = planner.best_plan(chain, today)
    expect plan == planner.best_plan(small_case(seed).0, today)
    if plan is not none and not asked.is_empty() { withheld += 1 }
  }

  expect withheld >= 30
}
