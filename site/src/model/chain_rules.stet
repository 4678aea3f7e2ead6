// What a change to a chain has to leave alone. Nothing here runs: it's what the changes in chain/
// are proved against.
import ./chain { Chain, Household, Topic }
import ./days { Day }

// This mustn't call completed_on, or a slip there would change the rule with the code.
pub spec fn has_completed_sale(seller: Household, today: Day) -> Bool {
  seller.pinned is some(day) and day < today and seller.confirmed_sale == day
}

// Every sale that had completed is still there, with the same buyer, seller and date.
pub spec fn keeps_completed_sales(before: Chain, after: Chain, today: Day) -> Bool {
  every sale in 0..before.households.size - 1 {
    (buyer, seller) = (before.households[sale], before.households[sale + 1])
    if has_completed_sale(seller, today) {
      any now in 0..after.households.size - 1 {
        after.households[now].name == buyer.name
          and after.households[now + 1].name == seller.name
          and after.households[now + 1].pinned == seller.pinned
          and has_completed_sale(after.households[now + 1], today)
      }
    }
  }
}

// Only the pin differs. Its confirmation, and a refusal to move it, last for as long as it does.
pub spec fn is_repinned(before: Household, after: Household, day: Day?) -> Bool {
  confirmed_sale = if before.pinned == day { before.confirmed_sale } else { none }
  identical(after, Household { ..before, pinned: day, confirmed_sale, refused: after.refused })
    and every topic: Topic {
      after.refused.has(topic)
        == (before.refused.has(topic) and (topic != :pin or before.pinned == day))
    }
}
