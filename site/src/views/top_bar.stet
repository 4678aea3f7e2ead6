import icons { Icon }
import ../desk
import ../wording/dates
import ./chain_menu { ChainMenu }
import ./forms

pub view TopBar() {
  <header>
    <span class="brand">
      <Icon name={icons.key_round}/><span class="wide-only">"House Chain Moving Day"</span>
    </span>
    <ChainMenu/>
    <button
      class="ghost details"
      data-tip="Change the chain’s name, dates or order"
      on.click={forms.open(:chain)}
    >
      <Icon name={icons.calendar_cog}/>
      <span>
        "Exchange {dates.typed_date(desk.chain.exchange, desk.today)} · {desk.chain.weeks.with_noun("week", "weeks")}"
      </span>
    </button>
    <div class="tools screen-only">
      <button
        class="ghost icon"
        aria-label="Undo"
        data-tip="Undo"
        disabled={not desk.can_undo}
        on.click={desk.undo_change()}
      >
        <Icon name={icons.undo_2}/>
      </button>
      <button
        class="ghost icon"
        aria-label="Redo"
        data-tip="Redo"
        disabled={not desk.can_redo}
        on.click={desk.redo_change()}
      >
        <Icon name={icons.redo_2}/>
      </button>
      <button
        class="ghost icon wide-only"
        aria-label="Print"
        data-tip="Print"
        on.click={Window.print()}
      >
        <Icon name={icons.printer}/>
      </button>
    </div>
  </header>
}
