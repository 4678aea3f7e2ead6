// Amounts, nights, homes and lists, as they're written inside a sentence or a label.
import ../model/chain { Chain, Household }

pub fn pounds(amount: i128) -> Text { "£{amount.text().with_commas()}" }

pub fn nights(count: Int) -> Text { count.with_noun("night", "nights") }

pub fn both_homes(count: Int) -> Text { "Both homes for {nights(count)}" }

pub fn home(seller: Household) -> Text {
  if seller.home.is_empty() { "Home of {seller.name}" } else { seller.home }
}

// How much room a household gives the chain, in a few words.
pub fn terms(chain: Chain, position: Size) -> Text {
  if position == 0 { return "Only buying" }
  if position == chain.sale_count() { return "Only selling" }
  match chain.households[position].max_nights {
    0 => "Won’t rent"
    count => "Will rent up to {nights(count)}"
  }
}

// Such as "a, b and c".
pub fn series(items: [Text]) -> Text {
  if items.size <= 2 { return items.join(" and ") }
  "{items[..items.size - 1].join(", ")} and {items[items.size - 1]}"
}

// Such as "a or b", and "a, b, or c".
pub fn any_of(items: [Text]) -> Text {
  if items.size <= 2 { return items.join(" or ") }
  "{items[..items.size - 1].join(", ")}, or {items[items.size - 1]}"
}
