// The chain that's open, and what follows from it.
import locale
import ./model/days { Day }
import ./model/example
import ./model/planner

pub var today = current_day()
pub var chain = example.chain_for(current_day())

pub live plan = planner.best_plan(@chain, @today)

fn current_day() -> Day {
  (locale.local_date(Clock.now()) else panic("the clock is out of range")).day_number()
}

// A page that's left open overnight mustn't go on proposing yesterday.
task follow_the_clock {
  loop {
    await sleep(1m)
    if current_day() != @today { @today = current_day() }
  }
}

// Pins the sale to this day, or unpins it if it's pinned there already.
pub fn toggle_pin(sale: Size, day: Day) {
  @chain.pin(sale, if @chain.seller(sale).pinned == day { none } else { day })
}
