// The concessions to ask for, and a record of those that have been refused.
import icons { Icon }
import widgets/toasts
import ../desk
import ../model/asks { Ask }
import ../model/concessions { Suggestion }
import ../model/horizon
import ../wording/advice
import ../wording/plans
import ../wording/requests
import ./clicks { is_first_click }

pub view Shortlist() {
  <section class="panel shortlist" tabindex="-1">
    <h2>"Who could give way"</h2>
    <p class="hint">
      {advice.for_shortlist(desk.chain, desk.today, desk.goal, not desk.suggestions.is_empty())}
    </p>
    <WaitLonger/>
    <ol>
      for at, suggestion in desk.suggestions key at { <Option at={at} suggestion={suggestion}/> }
    </ol>
    if desk.chain.has_refusals() { <Refusals/> }
  </section>
}

action copy_message(text: Text) {
  skip if running

  if await Clipboard.write(text) {
    toasts.show("Copied, ready to paste into an email.", kind: :success)
  } else {
    toasts.show("This browser wouldn’t copy it.", kind: :error)
  }
}

view WaitLonger() {
  live found = horizon.look_further(desk.chain, desk.today, desk.plan)

  if @found is some(later) {
    <div class="later">
      <p><strong>"Looking further ahead would help"</strong></p>
      <p>{plans.summary(desk.chain, later.plan)}</p>
      <button class="small screen-only" on.click={desk.change(it => it.weeks = later.weeks)}>
        "Look {later.weeks} weeks ahead"
      </button>
    </div>
  }
}

view Option(at: Size, suggestion: Suggestion) {
  <li
    class="option"
    on.pointerenter={desk.show_preview(at)}
    on.pointerleave={desk.show_preview(none)}
    on.focusin={desk.show_preview(at)}
    on.focusout={desk.show_preview(none)}
  >
    for i, ask in suggestion.asks key i { <Request ask={ask} option={at + 1}/> }
    <p class="outcome">
      <Icon name={icons.corner_down_right}/>{plans.summary(desk.chain, suggestion.plan)}
    </p>
    <div class="row screen-only">
      <button
        class="small"
        class.primary={at == 0}
        aria-label="Agreed: option {at + 1}"
        on.click={if is_first_click(event) { desk.grant(suggestion.asks) }}
      >
        <Icon name={icons.check}/>"Agreed"
      </button>
      <button
        class="small ghost"
        aria-label="Copy request: option {at + 1}"
        on.click={copy_message(requests.message(desk.chain, desk.today, suggestion))}
      >
        <Icon name={icons.mail}/>"Copy request"
      </button>
    </div>
  </li>
}

view Request(ask: Ask, option: Int) {
  live who = requests.who(desk.chain, ask)

  <div class="request">
    <p>
      <strong>{@who}</strong>
      <span>{requests.what(desk.chain, ask)}</span>
      <small>{requests.at_present(desk.chain, desk.today, ask)}</small>
    </p>
    <button
      class="small ghost screen-only"
      aria-label="Said no: {@who}, option {option}"
      data-tip="Record that they {requests.refusal(ask.topic())}"
      on.click={if is_first_click(event) { desk.refuse(ask) }}
    >
      <Icon name={icons.x}/>"Said no"
    </button>
  </div>
}

view Refusals() {
  <h3>"Already said no"</h3>
  <ul class="refusals">
    for position, household in desk.chain.households key position {
      for i, topic in household.refused key i {
        sentence = "{requests.parties(desk.chain, position, topic)} {requests.refusal(topic)}"
        <li>
          <span>{sentence}</span>
          <button
            class="small ghost screen-only"
            aria-label="Ask again: {sentence}"
            on.click={if is_first_click(event) { desk.reopen(position, topic) }}
          >
            "Ask again"
          </button>
        </li>
      }
    }
  </ul>
}
