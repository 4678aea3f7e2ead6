// Puts a concession into words.
import ../model/asks { Ask }
import ../model/chain { Chain, Topic }
import ../model/concessions { Suggestion }
import ../model/days { Day }
import ./dates { short_date, typed_date }
import ./phrases { home, nights, pounds }
import ./plans

pub fn who(chain: Chain, ask: Ask) -> Text { parties(chain, ask.who, ask.topic()) }

// An agreed date belongs to both sides of its sale.
pub fn parties(chain: Chain, position: Size, topic: Topic) -> Text {
  name = chain.households[position].name
  if topic is :pin and position > 0 {
    "{chain.households[position - 1].name} and {name}"
  } else {
    name
  }
}

pub fn what(chain: Chain, ask: Ask) -> Text {
  match ask.change {
    :move_on(day) => "Be free to move on {short_date(day)}"
    :cut_notice_to(0) => "Do without any notice"
    :cut_notice_to(count) => "Shorten notice to {count.with_noun("day", "days")}"
    :rent_for(count) => "Rent for {nights(count)} between homes"
    :extend_offer_to(day) => "Get the mortgage offer extended to {short_date(day)}"
    :move_pin_to(day) => "Move the sale of {home(chain.households[ask.who])} to {short_date(day)}"
    :borrow(amount) => "Get a bridging loan of {pounds(amount)}"
    :own_both_for(count) => "Own both homes for {nights(count)}"
  }
}

// Where things stand now, which shows how much is being asked.
pub fn at_present(chain: Chain, today: Day, ask: Ask) -> Text {
  household = chain.households[ask.who]
  match ask.topic() {
    :dates => "That day is ruled out at present."
    :notice => "It’s {household.notice_days.with_noun("day", "days")} at present."
    :renting if household.max_nights == 0 => "No renting is agreed at present."
    :renting => "The limit is {nights(household.max_nights)} at present."
    :mortgage => "Its last day is {typed_date(household.mortgage_expiry else panic("there's no offer"), today)}."
    :pin => "It’s pinned to {short_date(household.pinned else panic("there's no pin"))}."
    :loan if household.max_loan == 0 => "No loan is agreed at present."
    :loan => "A loan of {pounds(household.max_loan)} is agreed at present."
    :overlap if household.max_overlap == 0 => "No nights with both homes are agreed at present."
    :overlap => "The limit is {nights(household.max_overlap)} at present."
  }
}

// A suggestion as plain text, to paste into an email to the other conveyancers.
pub fn message(chain: Chain, today: Day, suggestion: Suggestion) -> Text {
  lines = suggestion.asks.map(
    ask => "- {who(chain, ask)}: {what(chain, ask)}. {at_present(chain, today, ask)}"
  )
  outcome = plans.summary(chain, suggestion.plan)
  "Could the following be agreed?\n\n{lines.join("\n")}\n\nIf so: {outcome}"
}

pub table refusal(topic: Topic) -> Str {
  :dates    => "won’t free up a day"
  :notice   => "won’t shorten notice"
  :renting  => "won’t rent beyond what’s agreed"
  :mortgage => "can’t extend the mortgage offer"
  :pin      => "won’t move the agreed date"
  :loan     => "won’t borrow beyond what’s agreed"
  :overlap  => "won’t own both homes beyond what’s agreed"
}
