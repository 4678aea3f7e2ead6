part of horizon

proof fn longer_calendar_adds_later_plans(chain: Chain, today: Day, weeks: Weeks) {
  claim every plan: Plan {
    works(Chain { ..chain, weeks }, today, plan)
      == (works(Chain { ..chain, weeks: max_weeks }, today, plan)
        and every day in plan { day <= chain.exchange + 7 * weeks })
  }
}
