// Finds a completion date for a chain of home sales, and says who could give way if there's none.
import widgets/shortcuts { Command }
import widgets/toasts
import widgets/tooltips
import ./desk
import ./views/calendar { Calendar }
import ./views/payment_table { PaymentTable }
import ./views/shortlist { Shortlist }
import ./views/top_bar { TopBar }
import ./views/verdict { Verdict }

type Shortcut = undo | redo

const commands = [
  Command { id: Shortcut.undo, label: "Undo", keys: "mod+z" },
  Command { id: Shortcut.redo, label: "Redo", keys: "mod+shift+z" },
]

view Page() {
  var listener = shortcuts.Listener()

  fn press(key: KeyEvent) {
    match @listener.press(key, commands) else return {
      :undo => desk.undo_change()
      :redo => desk.redo_change()
    }
  }

  <div class="page" on.keydown={press(event)}>
    <TopBar/>
    <main>
      <Verdict/>
      if desk.chain.sale_count() > 0 {
        <Calendar/>
        <Shortlist/>
        <PaymentTable/>
      }
    </main>
    <toasts.ToastList/>
    <tooltips.Tooltips/>
  </div>
}
