// The answer in a sentence, above the street that it's about.
import ../desk
import ../wording
import ./street { Street }

pub view Verdict() {
  live is_stuck = desk.plan is none and desk.chain.sale_count() > 0
  live is_split = desk.plan is some(plan) and plan.first() != plan.last()

  <section class="verdict panel" class.stuck={@is_stuck} class.divided={@is_split}>
    <header>
      <hgroup aria-live="polite">
        <h1>{wording.headline(desk.chain, desk.plan)}</h1>
        <p>{wording.explanation(desk.chain, desk.today, desk.plan)}</p>
      </hgroup>
    </header>
    <Street/>
  </section>
}
