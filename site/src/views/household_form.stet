// The dialog in which a household is added or changed.
import browser
import icons { Icon }
import router
import widgets/dialog
import widgets/toasts
import ../desk
import ../model/availability { Span }
import ../model/chain { Chain, Household }
import ../model/entry { Entry }
import ../wording/dates { typed_date }

// `position` is none for a new household. A click outside doesn't close this, and lose the typing.
pub view HouseholdForm(position: Size?, on.close) {
  var seen = desk.chain
  var original = position.map(it => desk.chain.households[it]) else Household { name: "" }
  var typed = Entry(@original)
  var place: Size = desk.chain.households.size
  var problem: Text? = none

  live title = if position is none { "Add a household" } else { "{@original.name}" }

  task guard_typing {
    run while @typed != Entry(@original)

    await router.ask_before_leaving("Leave without saving this household?")
  }

  fn save() {
    @problem = desk.submit(@seen, chain => {
      household = (copy @typed).finish(@original, chain.households.filter(it => it != @original))
      match position {
        some(at) => chain.households[at] = household
        none => chain.insert(@place, household, desk.today)
      }
    })

    if @problem is none { on.close() }
  }

  fn remove(at: Size) {
    @problem = desk.submit(@seen, it => it.remove(at, desk.today))
    if @problem is not none { return }
    toasts.show("Removed {@original.name}. Undo brings them back.")
    on.close()
  }

  <dialog.AlertDialog class="form-dialog" aria-label={@title} on.close={on.close()}>
    <form on.submit={save()}>
      <h2>{@title}</h2>
      <div class="fields">
        <label>"Name" <input autofocus autocomplete="off" value={edit @typed.name}/></label>
        if position is none and not @seen.households.is_empty() {
          <PlaceField chain={@seen} place={edit @place}/>
        }
      </div>
      <Terms typed={edit @typed}/>
      <Figures typed={edit @typed}/>
      <AvailableDays typed={edit @typed} problem={edit @problem}/>
      if @problem is some(message) { <p class="alert danger" role="alert">{message}</p> }
      <footer>
        <button class="primary">"Save"</button>
        <button type="button" on.click={on.close()}>"Cancel"</button>
        if position is some(at) {
          <button type="button" class="ghost end" on.click={remove(at)}>
            <Icon name={icons.trash_2}/>"Remove"
          </button>
        }
      </footer>
    </form>
  </dialog.AlertDialog>
}

view PlaceField(chain: Chain, edit place: Size) {
  <label>
    "Place in the chain"
    <select value={edit @place}>
      <option value="0">"First, buying from {chain.households[0].name}"</option>
      for position, buyer in chain.households key position {
        <option value="{position + 1}">"Selling to {buyer.name}"</option>
      }
    </select>
  </label>
}

view Terms(edit typed: Entry) {
  <div class="fields">
    <label>
      "Home they’re selling"
      <input autocomplete="off" placeholder="If any" value={edit @typed.home}/>
    </label>
    <label>
      "Sale price (£)" <input inputmode="numeric" placeholder="Optional" value={edit @typed.price}/>
    </label>
  </div>
  <div class="fields">
    <label>
      "Days’ notice"
      <input inputmode="numeric" id="notice" value={edit @typed.notice_days}/>
      <small>"Calendar days from exchange"</small>
    </label>
    <label>
      "Mortgage offer expires"
      <input type="date" id="expiry" value={edit @typed.mortgage_expiry}/>
      <small>"Blank if there’s no mortgage"</small>
    </label>
    <label>
      "Nights they’ll rent"
      <input inputmode="numeric" id="nights" value={edit @typed.max_nights}/>
      <small>"Between selling and buying"</small>
    </label>
  </div>
}

view Figures(edit typed: Entry) {
  <div class="fields">
    <label>
      "Money without their sale"
      <input
        inputmode="numeric"
        id="own-money"
        placeholder="Unknown"
        value={edit @typed.own_money}
      />
      <small>"Savings and new mortgage, after costs, in pounds"</small>
    </label>
    <label>
      "Owed on their home"
      <input inputmode="numeric" id="owed" placeholder="Unknown" value={edit @typed.owed}/>
      <small>"In pounds, or 0 if nothing is"</small>
    </label>
  </div>
  <div class="fields">
    <label>
      "Bridging loan agreed"
      <input inputmode="numeric" id="loan" value={edit @typed.max_loan}/>
      <small>"In pounds"</small>
    </label>
    <label>
      "Cost of buying first"
      <input inputmode="numeric" id="cost" value={edit @typed.buying_first_cost}/>
      <small>"Interest, fees and extra tax belong here, in pounds"</small>
    </label>
    <label>
      "Nights they’ll own both homes"
      <input inputmode="numeric" id="overlap" value={edit @typed.max_overlap}/>
      <small>"If they buy before they sell"</small>
    </label>
  </div>
}

// A click that changes the page blanks any field that can't be read, and a blank here means that
// there's no limit. So this points her to such a field, and then the click has to do nothing else.
fn are_fields_readable() -> Bool {
  found = document.query_selector(".form-dialog form")?.as<HTMLFormElement>()
  (found else panic("the form isn't open")).report_validity()
}

view AvailableDays(edit typed: Entry, edit problem: Text?) {
  fn add_dates() {
    @problem = none
    @typed.add_dates() catch mistake { @problem = mistake.message }
  }

  <label>
    "When they can move"
    <select
      value={@typed.availability.basis}
      on.change={if are_fields_readable() { @typed.choose(value) }}
    >
      <option value="any_day_except">"Any working day, except those listed below"</option>
      <option value="only_on">"Only on the days listed below"</option>
    </select>
  </label>
  <div class="row spans" tabindex="-1">
    for span in @typed.availability.spans() key span.first {
      <button
        type="button"
        class="small"
        aria-label="Remove {describe(span)}"
        on.click={if are_fields_readable() { @typed.availability.unlist(span) }}
      >
        {describe(span)}<Icon name={icons.x}/>
      </button>
    }
    if @typed.availability.listed.is_empty() { <span class="muted">"No days are listed."</span> }
  </div>
  <div class="fields range">
    <label>"From" <input type="date" value={edit @typed.from}/></label>
    <label>"To (optional)" <input type="date" value={edit @typed.to}/></label>
    <button type="button" on.click={if are_fields_readable() { add_dates() }}>
      <Icon name={icons.plus}/>"Add these days"
    </button>
  </div>
}

fn describe(span: Span) -> Text {
  if span.first == span.last { return typed_date(span.first, desk.today) }
  "{typed_date(span.first, desk.today)} to {typed_date(span.last, desk.today)}"
}
