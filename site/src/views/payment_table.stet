import fields
import extra/data_table { column }
import ../desk
import ../model/chain { Chain }
import ../model/days { Day }
import ../model/payments
import ../model/planner { Plan }
import ../wording

data Line {
  number: Text,
  date: Text,
  from: Text,
  to: Text,
  home: Text,
  amount: Text,
  after: Text,
  is_paid: Bool,
}

Line is fields.Fields

// The order is the point of this table, so it can't be sorted.
const columns = [
  column("number", "No.", sortable: false),
  column("date", "Date", sortable: false),
  column("from", "From", sortable: false),
  column("to", "To", sortable: false),
  column("home", "For", sortable: false),
  column("amount", "Price", sortable: false, numeric: true),
  column("after", "Waits for", sortable: false),
]

fn lines(chain: Chain, today: Day, plan: Plan) -> List<Line> {
  ordered = payments.in_order(chain, today, plan)
  var found = List<Line>()
  for at, payment in ordered {
    found.push(Line {
      number: "{at + 1}",
      date: wording.short_date(payment.day),
      from: chain.households[payment.payer].name,
      to: chain.households[payment.payee].name,
      home: wording.home(chain.households[payment.payee]),
      amount: payment.amount.map(it => wording.pounds(it)) else "—",
      after: waits_for(at, planner.nights_between(plan, payment.payer)),
      is_paid: payment.is_paid,
    })
  }

  found
}

fn waits_for(earlier_number: Int, nights_held: Int) -> Text {
  if earlier_number == 0 { return "Nothing" }
  if nights_held == 0 { return "No. {earlier_number}" }
  "No. {earlier_number}, held {wording.nights(nights_held)}"
}

pub view PaymentTable() {
  live rows = lines(desk.chain, desk.today, desk.plan else [])
  live table = data_table.table(@rows, line => line.number, columns, is_paged: false)

  <section class="panel payments">
    <h2>"Order of payments"</h2>
    if @rows.is_empty() {
      <p class="hint">"The payments will be listed here once there’s a plan."</p>
    } else {
      <p class="hint">
        "Money moves up from the bottom of the chain. Send each payment once the one before has arrived."
      </p>
      <data_table.Table table={@table} label="Order of payments">
        view cell(line, field) {
          {@table.cell_text(line, field)}
          if field == "date" and line.is_paid { " " <span class="badge success">"Paid"</span> }
        }
      </data_table.Table>
    }
  </section>
}
