// The days on which a household can move.
import ./days { Day }

// Some people say when they can't move, and others when they can. The two differ for a day that
// nobody has mentioned, such as one that comes into view when the calendar is made longer.
pub type Basis = any_day_except | only_on

pub data Availability { basis: Basis = :any_day_except, listed: Set<Day> = Set() }

pub data Span { first: Day, last: Day }

pub fn Availability.is_free(self, day: Day) -> Bool { @listed.has(day) == (@basis is :only_on) }

pub fn Availability.set_free(edit self, day: Day, is_free: Bool) {
  claim @is_free(day) == is_free
  claim every other: Day { other == day or @is_free(other) == (old self).is_free(other) }
  claim @basis == old @basis

  if is_free == (@basis is :only_on) { @listed.add(day) } else { @listed.swap_remove(day) }
}

pub fn Availability.list(edit self, span: Span) {
  claim @basis == old @basis
  claim every day: Day {
    is_added = span.first <= day <= span.last and days.is_working_day(day)
    @listed.has(day) == ((old @listed).has(day) or is_added)
  }

  @listed.extend(days.working_days(span.first, span.last))
}

pub fn Availability.unlist(edit self, span: Span) {
  claim @basis == old @basis
  claim every day: Day {
    @listed.has(day) == ((old @listed).has(day) and not (span.first <= day <= span.last))
  }

  @listed.retain(day => day < span.first or day > span.last)
}

// The listed days in order, as runs. A weekend or a bank holiday doesn't break a run.
pub fn Availability.spans(self) -> List<Span> {
  var spans = List<Span>()
  for day in @listed.keys().sorted() {
    if spans.last() is some(span) and is_closed_between(span.last, day) {
      spans[spans.size - 1].last = day
    } else {
      spans.push(Span { first: day, last: day })
    }
  }

  spans
}

fn is_closed_between(earlier: Day, later: Day) -> Bool {
  for day in earlier + 1..later {
    if days.is_working_day(day) { return false }
  }

  true
}
