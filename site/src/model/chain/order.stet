// Changes to who's in a chain, and in what order.
part of chain

// Keeps the households at these positions, in this order. A date is agreed between a buyer and a
// seller, so its pin only stays if they're still dealing with each other.
pub fn Chain.rearrange(edit self, positions: [Size], today: Day) {
  require every position in positions { position < @households.size }
  claim keeps_completed_sales(old self, self, today)
  claim succeeds == every who in 1..(old @households).size {
    if has_completed_sale((old @households)[who], today) {
      any place in 1..positions.size { positions[place] == who and positions[place - 1] == who - 1 }
    }
  }

  claim if fails { identical(self, old self) }
  claim identical(self, Chain { ..old self, households: @households })
  claim if succeeds { @households.size == positions.size }
  claim if succeeds {
    every place, position in positions {
      before = (old @households)[position]
      has_same_buyer = place > 0 and positions[place - 1] == position - 1
      is_repinned(before, @households[place], if has_same_buyer { before.pinned } else { none })
    }
  }

  for sale in 0..@sale_count() {
    if @is_completed(sale, today) and not are_together(positions, sale) {
      fail AlreadyCompleted { sale }
    }
  }

  @households = positions.map(position => @households[position])
  for place, edit household in @households {
    if place == 0 or positions[place - 1] + 1 != positions[place] { household.pin(none) }
  }

  // A completed sale is now at whichever place its buyer has.
  prove every place in 0..positions.size - 1 {
    if positions[place + 1] == positions[place] + 1 {
      (buyer, seller) =
        ((old @households)[positions[place]], (old @households)[positions[place + 1]])
      @households[place].name == buyer.name and identical(@households[place + 1], seller)
    }
  }
}

// Whether this sale's seller comes straight after its buyer.
fn are_together(positions: [Size], sale: Size) -> Bool {
  for place in 1..positions.size {
    if positions[place - 1] == sale and positions[place] == sale + 1 { return true }
  }

  false
}

pub fn Chain.remove(edit self, position: Size, today: Day) {
  claim keeps_completed_sales(old self, self, today)
  claim if fails { identical(self, old self) }
  claim fails == any who in 1..(old @households).size {
    (who == position or who == position + 1) and has_completed_sale((old @households)[who], today)
  }

  var order = @positions()
  _ = order.remove(position)

  // Any other buyer and seller stay together, a place lower if they were above this household.
  prove every who in 1..@households.size {
    place = if who < position { who } else { who - 1 }
    who == position or who == position + 1 or (order[place] == who and order[place - 1] == who - 1)
  }

  @rearrange(order, today)
}

pub fn Chain.insert(edit self, position: Size, take household: Household, today: Day) {
  require household.pinned is none
  claim keeps_completed_sales(old self, self, today)
  claim if fails { identical(self, old self) }
  claim fails
    == (0 < position < (old @households).size
      and has_completed_sale((old @households)[position], today))

  var order = @positions(), longer = copy self
  order.insert(position, @households.size)
  longer.households.push(household)

  // Any other buyer and seller stay together, a place higher if they're above the new household.
  prove every who in 1..@households.size {
    place = if who < position { who } else { who + 1 }
    who == position or (order[place] == who and order[place - 1] == who - 1)
  }

  longer.rearrange(order, today)
  self = longer
}
