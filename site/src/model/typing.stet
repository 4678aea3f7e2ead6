// Reads the dates and amounts that are typed into either form.
import time { Date }
import ./chain { Pounds }
import ./days { LikelyDay }

// Something that she has typed, or left blank, and has to correct.
pub data Mistake { message: Text }

pub fn read_day(date: Date) -> LikelyDay {
  LikelyDay.of(date.day_number()) else fail Mistake { message: "Check the year {date.year}." }
}

pub fn write_amount(amount: Pounds?) -> Text { amount.map(it => it.with_commas()) else "" }

pub fn read_amount(typed: Str, subject: Str) -> Pounds? {
  if typed.is_blank() { return none }
  trimmed = typed.trim()
  number = (trimmed.strip_prefix("£") else trimmed).trim()
  if are_commas_in_place(number)
      and number.replace(",", "").to_int() is some(amount)
      and amount >= 0 {
    return amount
  }

  fail Mistake { message: "Enter {subject} in whole pounds, such as 325,000." }
}

// Either there are none, or they mark off every three digits from the right.
fn are_commas_in_place(number: Str) -> Bool {
  groups = number.split(',').list().map(group => group.bytes.count(it => it.is_digit()))
  groups.size == 1 or (1 <= groups[0] <= 3 and groups[1..].all(digits => digits == 3))
}
