// The chain that's open, what follows from it, and how it's saved.
import locale
import router
import storage
import extra/undo
import widgets/toasts
import ./model/cabinet { Cabinet, Matter }
import ./model/asks { Ask }
import ./model/chain { AlreadyCompleted, Chain, Topic }
import ./model/concessions { Suggestion }
import ./model/conflicts
import ./model/days { Day }
import ./model/example
import ./model/planner
import ./model/questions { Question }
import ./model/typing { Mistake }
import ./wording/rejections

pub var today = current_day()

var first_visit = Cabinet(example.chain_for(current_day()))
var history = undo.History<Chain>.new()

// What this tab last saved. If another tab changes that, undoing past it would erase their work.
var last_saved: Matter? = none

live store = storage.slot(
  "chains",
  @first_visit,
  on.outside_change: if @last_saved != @matter { @history.clear() },
)

// Each tab can have a different chain open.
var chosen_id: Int = @store.value.last_opened

// The suggestion that the calendar is trying out, while the pointer or the focus is on it.
var previewed: Size? = none

pub live matters = @store.value.matters
pub live matter: Matter = @store.value.find(@chosen_id)
pub live chain = @matter.chain
pub live open_questions = questions.open(@chain, @today)
pub live sale_conflicts = @chain.sales().map(sale => conflicts.of_sale(@chain, @today, sale))
pub live plan = planner.best_plan(@chain, @today)
pub live goal = concessions.goal_for(@chain, @plan)
pub live suggestions = @goal.map(it => concessions.shortlist(@chain, @today, it)) else []
pub live preview: Suggestion? = @suggestions.get(try @previewed)
pub live shown_plan = @preview?.plan else @plan else []
pub live is_unreadable = @store.is_unreadable
pub live can_undo = @history.can_undo()
pub live can_redo = @history.can_redo()

fn current_day() -> Day {
  (locale.local_date(Clock.now()) else panic("the clock is out of range")).day_number()
}

// A page that's left open overnight mustn't go on proposing yesterday.
task follow_the_clock {
  loop {
    await sleep(1m)
    if current_day() != @today { @today = current_day() }
  }
}

task guard_unsaved_changes {
  run while @store.has_failed

  await router.ask_before_leaving("Leave, and lose the changes that couldn’t be saved?")
}

pub fn open(id: Int) {
  if id != @chosen_id { @history.clear() }
  @chosen_id = id
  @store.change(it => it.last_opened = id)
}

pub fn blank_chain() -> Chain { Chain { name: "New chain", exchange: @today } }

pub fn add(added: Chain) { open(@store.change(it => it.add(added))) }

pub fn delete(id: Int) {
  blank = blank_chain()
  @store.change(it => it.remove(id, blank))
  open(@matter.id)
}

// A tab that has been asleep may have missed another's change, and then it saves nothing.
fn save(take changed: Chain) {
  @previewed = none
  seen = copy @matter
  if @store.change(it => it.put(seen, changed)) {
    @last_saved = @matter
    return
  }

  @history.clear()
  toasts.show(rejections.not_saved, kind: :error)
}

// Every change to the open chain goes through here, and is one step to undo.
pub fn change<E>(make_change: fn(edit Chain) fails E) {
  var changed = @chain
  @history.change(edit changed, make_change)
  save(changed)
}

// Tries a change to this chain. If it's turned down, this gives the sentence that says why.
fn attempt(chain: Chain, make_change: fn() fails Mistake | AlreadyCompleted) -> Text? {
  make_change() catch failure {
    return match failure {
      Mistake(it) => it.message
      AlreadyCompleted(it) => rejections.already_completed(chain, @today, it.sale)
    }
  }

  none
}

// Makes a form's change to the chain that it saw when it opened. If that's turned down, nothing is
// saved, and this gives the sentence for the form to show.
pub fn submit(seen: Chain, make_change: fn(edit Chain) fails Mistake | AlreadyCompleted) -> Text? {
  var changed = copy seen
  if attempt(seen, () => make_change(edit changed)) is some(problem) { return problem }
  if seen == @chain { change(it => it = copy changed) }

  // Another tab's change may only come to light in the save, so this goes by the chain afterward.
  if changed == @chain { none } else { rejections.form_is_stale }
}

pub fn undo_change() {
  var changed = @chain
  if @history.undo(edit changed) { save(changed) }
}

pub fn redo_change() {
  var changed = @chain
  if @history.redo(edit changed) { save(changed) }
}

pub fn toggle_pin(sale: Size, day: Day) {
  problem = attempt(@chain, () => change(it => it.toggle_pin(sale, day, @today))) else return
  toasts.show(problem, kind: :error, duration: 10s)
}

pub fn unpin(sale: Size) { change(it => it.pin(sale, none)) }

pub fn confirm(question: Question) { change(it => questions.confirm(edit it, question)) }

pub fn pin_plan() {
  proposed = copy @plan else return
  change(it => for sale, day in proposed { it.pin(sale, day) })
}

pub fn clear_pins() { change(it => it.clear_pins(@today)) }

pub fn show_preview(at: Size?) { @previewed = at }

pub fn grant(agreed: [Ask]) { change(it => it = asks.granted(it, agreed)) }

pub fn refuse(ask: Ask) {
  change(it => it.households[ask.who].refused.push(ask.topic()))
}

pub fn reopen(position: Size, topic: Topic) {
  change(it => it.households[position].refused.retain(other => other != topic))
}

pub fn set_free(position: Size, marked: [Day], is_free: Bool) {
  change(it => for day in marked { it.households[position].availability.set_free(day, is_free) })
}
