// Why a change to a chain was turned down.
import ../model/chain { Chain }
import ../model/days { Day }
import ./dates { typed_date }
import ./phrases { home }

// These two are for when another tab got there first.
pub const not_saved = "That wasn’t saved, because this chain has been changed in another tab."
pub const form_is_stale = "This chain has been changed in another tab. Cancel, and try again."

pub fn already_completed(chain: Chain, today: Day, sale: Size) -> Text {
  seller = chain.seller(sale)
  day = typed_date(seller.pinned else panic("there's no pin"), today)
  "The sale of {home(seller)} completed on {day}, so its buyer, seller and date can’t change. Unpin it first if it’s wrong."
}
