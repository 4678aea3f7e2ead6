// Changes to the exchange date and the pins.
part of chain

pub fn Chain.set_exchange(edit self, day: LikelyDay) {
  // Its confirmation goes just if the date changes.
  claim identical(self, Chain {
    ..old self,
    exchange: day,
    confirmed_exchange: @confirmed_exchange,
  })

  claim @confirmed_exchange == if day == old @exchange { old @confirmed_exchange } else { none }

  if day != @exchange { (@exchange, @confirmed_exchange) = (day, none) }
}

pub fn Chain.pin(edit self, sale: Size, day: Day?) {
  require sale < @sale_count()

  // A pin changes nobody's limits, and no other sale's date.
  claim identical(self, Chain { ..old self, households: @households })
  claim @households.size == (old @households).size
  claim every who, before in old @households {
    is_repinned(before, @households[who], if who == sale + 1 { day } else { before.pinned })
  }

  @households[sale + 1].pin(day)
}

// Pins the sale to this day, or unpins it if it's pinned there already.
pub fn Chain.toggle_pin(edit self, sale: Size, day: Day, today: Day) {
  require sale < @sale_count()
  spec is_unpinning = (old @households)[sale + 1].pinned == day
  claim is_unpinning or keeps_completed_sales(old self, self, today)
  claim fails == (has_completed_sale((old @households)[sale + 1], today) and not is_unpinning)
  claim if fails {
    identical(self, old self)
  } else {
    @households[sale + 1].pinned == if is_unpinning { none } else { day }
  }

  if @seller(sale).pinned == day {
    @pin(sale, none)
  } else if @is_completed(sale, today) {
    fail AlreadyCompleted { sale }
  } else {
    @pin(sale, day)
  }
}

pub fn Chain.clear_pins(edit self, today: Day) {
  claim keeps_completed_sales(old self, self, today)

  // A completed sale stays as it is, and every other pin goes.
  claim identical(self, Chain { ..old self, households: @households })
  claim @households.size == (old @households).size
  claim every who, before in old @households {
    is_kept = who == 0 or has_completed_sale(before, today)
    is_repinned(before, @households[who], if is_kept { before.pinned } else { none })
  }

  for sale in 0..@sale_count() {
    if not @is_completed(sale, today) { @pin(sale, none) }
  }
}

fn Household.pin(edit self, day: Day?) {
  if @pinned == day { return }

  // What was confirmed or refused about one date says nothing about the next.
  @confirmed_sale = none
  @refused.retain(topic => topic != :pin)
  @pinned = day
}
