// Marks a run of a household's days as free or unavailable, by dragging along its row.
import ../desk
import ../model/days { Day }

data Stroke { position: Size, from: Day, to: Day, makes_free: Bool }

var stroke: Stroke? = none

// A finger that drags is scrolling, so it changes one day at a time by tapping.
pub fn press(position: Size, day: Day, pointer: PointerEvent) {
  if pointer.touch or pointer.button != 0 { return }
  @stroke = Stroke { position, from: day, to: day, makes_free: not is_free(position, day) }
}

pub fn reach(day: Day) {
  if edit @stroke is some(held) { held.to = day }
}

pub fn cancel() { @stroke = none }

// A press and a release on the same day are a click, which `toggle` hears.
pub fn release() {
  done = @stroke.take() else return
  if done.from == done.to { return }
  covered = days.working_days(min(done.from, done.to), max(done.from, done.to))
  desk.set_free(done.position, covered, done.makes_free)
}

pub fn toggle(position: Size, day: Day) {
  desk.set_free(position, [day], not is_free(position, day))
}

pub fn covers(position: Size, day: Day) -> Bool {
  @stroke is some(held)
    and held.position == position
    and min(held.from, held.to) <= day <= max(held.from, held.to)
}

fn is_free(position: Size, day: Day) -> Bool {
  desk.chain.households[position].availability.is_free(day)
}

task cancel_on_escape {
  run while @stroke is not none

  await Window.wait_for_key("Escape")
  cancel()
}

// After an undo or another tab's change, the row might be someone else's.
task cancel_on_change {
  restart on desk.chain

  cancel()
}
