// Finds a completion date for a chain of home sales, and says who could give way if there's none.
import icons { Icon }
import widgets/tooltips
import ./views/verdict { Verdict }

view Page() {
  <div class="page">
    <header>
      <span class="brand"><Icon name={icons.key_round}/>"House Chain Moving Day"</span>
    </header>
    <main>
      <Verdict/>
    </main>
    <tooltips.Tooltips/>
  </div>
}
