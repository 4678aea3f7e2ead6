// How to use the page, and what it takes for granted.
pub view Guide() {
  <footer>
    <ol class="screen-only">
      <li>
        <strong>"Enter the chain."</strong>
        " Start your own from the menu at the top. Click a house to set its dates, notice, mortgage offer, money and willingness to rent or buy first."
      </li>
      <li>
        <strong>"Pin what’s agreed."</strong>
        " The rest of the chain is planned around it, with as few households renting or owning both homes as possible."
      </li>
      <li>
        <strong>"Ask for a concession."</strong>
        " Point at one to see it on the calendar. If the answer is no, the page looks for another."
      </li>
    </ol>
    <p>
      "Sales complete on working days in England and Wales. One-off bank holidays aren’t known, so mark those as unavailable. "
      <span class="screen-only">
        "What you enter is saved in this browser, and isn’t sent anywhere."
      </span>
    </p>
  </footer>
}
