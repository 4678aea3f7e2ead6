part of horizon

proof fn longer_calendar_adds_later_plans(chain: Chain, today: Day, weeks: Weeks) {
  claim every plan: Plan {
    works(Chain { ..chain, weeks }, today, plan)
      == (works(Chain { ..chain, weeks: max_weeks }, today, plan)
        and plan[plan.size - 1] <= chain.exchange + 7 * weeks)
  }
}

proof fn equally_soon_are_equal(plan: [Day], other: [Day]) {
  require plan.size == other.size
    and rules.is_as_soon(plan, other)
    and rules.is_as_soon(other, plan)
  claim plan == other

  if plan.size > 0 {
    equally_soon_are_equal(plan[..plan.size - 1], other[..other.size - 1])
  }
}
