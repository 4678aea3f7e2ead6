import ../model/helpers { confirmed, easy_chain, march }
import ../model/slow_model { small_case }
import ./plans

test "each piece of advice is given just when she could follow it" {
  (weeks, days_since_exchange) = (each(1, 25, 26), each(0, 5, 182, 183))
  for seed in 0..200 {
    var (chain, _) = small_case(seed)
    today: Day = chain.exchange + days_since_exchange
    chain = confirmed(Chain { ..chain, weeks }, today)
    pins = chain.households[1..].filter_map(it => it.pinned)
    has_completed_sale = pins.any(day => day < today)
    has_other_pin = pins.any(day => day >= today)
    has_refusal = chain.households.any(it => it.refused.size > 0)
    is_past_limit = days_since_exchange > 26 * 7

    stuck = "{plans.explanation(chain, today, none)} {when_stuck(chain, today)}"
    expect stuck.contains("further ahead") == (weeks < 26 and not is_past_limit)
    expect stuck.contains("removing a pin") == has_other_pin
    expect stuck.contains("going back") == has_refusal
    expect stuck.contains("is the limit") == is_past_limit
    expect stuck.contains("restarts everyone’s notice") == is_past_limit

    split = when_split(chain, today)
    expect split.contains("no longer possible") == has_completed_sale
    expect split.contains("removing a pin") == (has_other_pin and not has_completed_sale)
    expect split.contains("going back") == (has_refusal and not has_completed_sale)
  }
}

test "a stuck chain can be given all three pieces of advice" {
  var chain = easy_chain()
  chain.pin(0, march(5))
  chain.households[0].refused = [:dates]
  expect when_stuck(chain, march(1))
    == "There’s nothing left to ask for. Try looking further ahead, removing a pin, or going back to someone who has said no."
}
