import fields
import extra/data_table { column }
import ../desk
import ../model/chain { Chain }
import ../model/days { Day }
import ../model/payments { Payment }
import ../model/planner { Plan }
import ../wording/dates
import ../wording/phrases

data Line {
  number: Text,
  date: Text,
  from: Text,
  to: Text,
  home: Text,
  amount: Text,
  loan: Text,
  after: Text,
  is_paid: Bool,
}

Line is fields.Fields

// The order is the point of this table, so it can't be sorted.
const columns = [
  column("number", "No.", sortable: false),
  column("date", "Date", sortable: false),
  column("from", "From", sortable: false),
  column("to", "To", sortable: false),
  column("home", "For", sortable: false),
  column("amount", "Price", sortable: false, numeric: true),
  column("loan", "Bridging loan", sortable: false, width: 220),
  column("after", "Waits for", sortable: false),
]

fn lines(chain: Chain, today: Day, plan: Plan) -> List<Line> {
  ordered = payments.in_order(chain, today, plan)
  var found = List<Line>()
  for at, payment in ordered {
    found.push(Line {
      number: "{at + 1}",
      date: dates.short_date(payment.day),
      from: chain.households[payment.payer].name,
      to: chain.households[payment.payee].name,
      home: phrases.home(chain.households[payment.payee]),
      amount: payment.amount.map(it => phrases.pounds(it)) else "—",
      loan: loans(chain, payment),
      after: waits_for(ordered, payment),
      is_paid: payment.is_paid,
    })
  }

  found
}

fn loans(chain: Chain, payment: Payment) -> Text {
  (payer, payee) = (chain.households[payment.payer].name, chain.households[payment.payee].name)
  var parts = List<Text>()
  if payment.loan > 0 {
    parts.push("{phrases.pounds(payment.loan)} borrowed by {payer}")
  }

  if payment.repayment > 0 {
    parts.push("{phrases.pounds(payment.repayment)} repaid by {payee}")
  }

  phrases.series(parts)
}

fn waits_for(ordered: [Payment], payment: Payment) -> Text {
  at = payments.awaited(ordered, payment) else return "Nothing"
  nights_held = payment.day - ordered[at].day
  if nights_held == 0 { return "No. {at + 1}" }
  "No. {at + 1}, held {phrases.nights(nights_held)}"
}

pub view PaymentTable() {
  live plan = desk.plan else []
  live rows = lines(desk.chain, desk.today, @plan)
  live has_loans = @rows.any(line => not line.loan.is_empty())
  live shown_columns = columns.filter(it => it.field != "loan" or @has_loans)
  live table = data_table.table(@rows, line => line.number, @shown_columns, is_paged: false)

  <section class="panel payments">
    <h2>"Order of payments"</h2>
    if @rows.is_empty() {
      <p class="hint">"The payments will be listed here once there’s a plan."</p>
    } else {
      <p class="hint">
        if @plan == @plan.sorted() {
          "Money moves up from the bottom of the chain. Send each payment once the one before has arrived."
        } else {
          "A purchase that comes before its buyer’s sale waits for nothing. Send each payment on its date, once the one that it waits for has arrived."
        }
      </p>
      <data_table.Table table={@table} label="Order of payments">
        view cell(line, field) {
          {@table.cell_text(line, field)}
          if field == "date" and line.is_paid { " " <span class="badge success">"Paid"</span> }
        }
      </data_table.Table>
    }
  </section>
}
