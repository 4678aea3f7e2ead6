// The answer in a sentence, above the street that it's about.
import icons { Icon }
import ../desk
import ../model/chain { max_households }
import ../wording/plans
import ./conflicts { Conflicts }
import ./forms
import ./questions { Questions }
import ./street { Street }

pub view Verdict() {
  live is_asking = not desk.open_questions.is_empty()

  <section
    class="verdict panel"
    class.asking={@is_asking}
    class.stuck={desk.goal == :any_plan and not @is_asking}
    class.divided={desk.goal == :one_day}
  >
    <header>
      <hgroup aria-live="polite">
        if @is_asking {
          <h1>"Confirm what has happened"</h1>
          <p>"Dates can slip, so nothing is planned until each one that has passed is answered."</p>
        } else {
          <h1>{plans.headline(desk.chain, desk.plan)}</h1>
          <p>{plans.explanation(desk.chain, desk.today, desk.plan)}</p>
        }
      </hgroup>
      <Buttons/>
    </header>
    if @is_asking { <Questions/> }
    <Conflicts/>
    <Street/>
  </section>
}

view Buttons() {
  live is_full = desk.chain.households.size == max_households
  live has_loose_dates =
    desk.plan is not none and desk.chain.households[1..].any(it => it.pinned is none)

  <div class="row screen-only">
    if desk.chain.has_pins_to_clear(desk.today) {
      <button class="ghost" on.click={desk.clear_pins()}>
        <Icon name={icons.pin_off}/>"Clear pins"
      </button>
    }
    if desk.plan is not none {
      <button disabled={not @has_loose_dates} on.click={desk.pin_plan()}>
        <Icon name={icons.pin}/>"Pin all dates"
      </button>
    }
    <button
      class.primary={desk.chain.sale_count() == 0}
      disabled={@is_full}
      on.click={forms.open(:new_household)}
    >
      <Icon name={icons.plus}/>
      if @is_full { "Full at {max_households} households" } else { "Add household" }
    </button>
  </div>
}
