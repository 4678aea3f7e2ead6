// Finds a completion date for a chain of home sales, and says who could give way if there's none.
import widgets/dialog
import widgets/shortcuts { Command }
import widgets/toasts
import widgets/tooltips
import ./desk
import ./views/calendar { Calendar }
import ./views/forms { OpenForm }
import ./views/guide { Guide }
import ./views/payment_table { PaymentTable }
import ./views/shortlist { Shortlist }
import ./views/top_bar { TopBar }
import ./views/verdict { Verdict }
import ./wording/reasons
import ./wording/warnings

type Shortcut = undo | redo

const commands = [
  Command { id: Shortcut.undo, label: "Undo", keys: "mod+z" },
  Command { id: Shortcut.redo, label: "Redo", keys: "mod+shift+z" },
]

view Page() {
  var listener = shortcuts.Listener()

  fn press(key: KeyEvent) {
    match @listener.press(key, commands) else return {
      :undo => desk.undo_change()
      :redo => desk.redo_change()
    }
  }

  <div class="page" on.keydown={press(event)}>
    <TopBar/>
    <main>
      if desk.is_unreadable {
        <p class="alert danger" role="alert">
          "The chains saved in this browser couldn’t be read, so this is the example."
        </p>
      }
      <Verdict/>
      for sentence in warnings.shortfalls(desk.chain) {
        <p class="alert danger shortfall">{sentence}</p>
      }
      if desk.plan is none {
        for sentence in reasons.why_not_buying_first(desk.chain, desk.today) {
          <p class="alert warning hindrance">{sentence}</p>
        }
      }
      for warning in warnings.loose_ends(desk.chain) {
        <p class="alert warning loose-end">{warning}</p>
      }
      if desk.chain.sale_count() > 0 {
        <Calendar/>
        <Shortlist/>
        <PaymentTable/>
      }
    </main>
    <Guide/>
    <OpenForm/>
    <dialog.ConfirmDialog/>
    <toasts.ToastList/>
    <tooltips.Tooltips/>
  </div>
}
