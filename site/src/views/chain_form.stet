// The dialog for a chain's name, its dates and the order of its households.
import router
import time { Date }
import unicode
import extra/sortable { Sortable }
import widgets/dialog
import ../desk
import ../model/chain { Chain, Weeks }
import ../model/days
import ../model/typing { Mistake }

data Link { position: Size, name: Text }

pub view ChainForm(on.close) {
  var seen = desk.chain
  var name = @seen.name
  var exchange: Date? = days.date(@seen.exchange)
  var weeks: Weeks? = @seen.weeks
  var links =
    @seen.positions().map(position => Link { position, name: @seen.households[position].name })
  var problem: Text? = none

  fn edited_chain() -> Chain {
    var changed = copy @seen
    changed.name = unicode.trim(@name)
    if changed.name.is_empty() { fail Mistake { message: "Give the chain a name." } }
    changed.set_exchange(typing.read_day(@exchange
      else fail Mistake { message: "Enter the exchange date." }))
    changed.weeks = @weeks else fail Mistake { message: "Say how many weeks to look ahead." }
    changed.rearrange(@links.map(link => link.position), desk.today)
    changed
  }

  task guard_typing {
    run while (edited_chain() != @seen) catch _ { true }

    await router.ask_before_leaving("Leave without saving these details?")
  }

  fn save() {
    @problem = desk.submit(@seen, it => it = edited_chain())
    if @problem is none { on.close() }
  }

  <dialog.AlertDialog class="form-dialog" aria-label="Chain details" on.close={on.close()}>
    <form on.submit={save()}>
      <h2>"Chain details"</h2>
      <label>"Name or reference" <input autofocus autocomplete="off" value={edit @name}/></label>
      <div class="fields">
        <label>
          "Exchange of contracts"
          <input type="date" id="exchange" value={edit @exchange}/>
          <small>"Actual or expected. Notice runs from this day."</small>
        </label>
        <label>
          "Weeks to look ahead"
          <input inputmode="numeric" id="weeks" value={edit @weeks}/>
          <small>"From exchange, up to 26"</small>
        </label>
      </div>
      if @links.size > 1 { <Order links={edit @links}/> }
      if @problem is some(message) { <p class="alert danger" role="alert">{message}</p> }
      <footer>
        <button class="primary">"Save"</button>
        <button type="button" on.click={on.close()}>"Cancel"</button>
      </footer>
    </form>
  </dialog.AlertDialog>
}

view Order(edit links: List<Link>) {
  <div>
    "Order of the chain"
    <p class="hint">
      "Each household buys from the next. Drag to reorder. A sale that gets a new buyer loses its pin, and a completed sale has to keep its buyer."
    </p>
    <Sortable
      items={@links}
      id={link => link.position}
      name={link => link.name}
      label="Order of the chain"
      on.move={value.apply(edit @links, link => link.position)}
    >
      view row(link) { {link.name} }
    </Sortable>
  </div>
}
