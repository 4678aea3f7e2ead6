import ./concessions
import ./planner

test "in any week of the year, the example is split and has ways to be put right" {
  for week in 0..53 {
    today = days.of(2027, 1, 1) + week * 7 + week % 3
    chain = chain_for(today)
    expect planner.best_plan(chain, today) == [18, 18, 23, 23].map(it => Day(chain.exchange + it))
    found = concessions.shortlist(chain, today, :one_day)
    expect found.flat_map(it => it.asks).map(ask => ask.topic()) == [:notice, :dates, :mortgage]
  }
}
