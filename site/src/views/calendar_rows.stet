import icons { Icon }
import ../desk
import ../model/days { Day }
import ../model/openings
import ../model/planner
import ../wording/dates { short_date }
import ../wording/phrases
import ./brush
import ./clicks { is_first_click }
import ./cursor

pub fn starts_week(calendar: [Day], column: Size) -> Bool {
  column > 0 and days.date(calendar[column - 1]).monday() != days.date(calendar[column]).monday()
}

pub view HouseholdRow(position: Size, calendar: List<Day>) {
  household = desk.chain.households.get(position) else return
  is_asked = desk.preview is some(it) and it.asks.any(ask => ask.who == position)
  nights = planner.nights_between(desk.shown_plan, position)

  <div class="lane household" class.asked={is_asked} role="row">
    <div class="label" role="rowheader">
      <strong>{household.name}</strong>
      if nights < 0 {
        <small class="owning-both">{phrases.both_homes(-nights)}</small>
      } else {
        <small>{phrases.terms(desk.chain, position)}</small>
      }
    </div>
    for column, day in calendar key day {
      obstacles = openings.obstacles(desk.chain, position, day)
      state = if obstacles.is_empty() { "Free" } else { obstacles.map(it => it.label).join(", ") }
      <Cell
        row={position * 2}
        column={column}
        day={day}
        class="slot"
        class.brushed={brush.covers(position, day)}
        class.new-week={starts_week(calendar, column)}
        class.past={day < desk.today}
        class.is-away={obstacles.has(:away)}
        class.is-notice={obstacles.has(:notice)}
        class.is-expired={obstacles.has(:expired)}
        aria-label="{household.name}, {short_date(day)}: {state}"
        on.pointerdown={brush.press(position, day, event)}
        on.click={if is_first_click(event) { brush.toggle(position, day) }}
      >
        <Thread
          day={day}
          sold={desk.shown_plan.get(position - 1)}
          bought={desk.shown_plan.get(position)}
        />
      </Cell>
    }
  </div>
}

// The part of the plan's line that passes through one of a household's days.
view Thread(day: Day, sold: Day?, bought: Day?) {
  if sold == day { <i class="money-in"></i> }
  if bought == day { <i class="money-out"></i> }
  if sold is some(first) and bought is some(last) and first < last and first <= day <= last {
    <i class="wait" class.begins={day == first} class.ends={day == last}></i>
  }
  if bought is some(first) and sold is some(last) and first < last and first <= day <= last {
    <i class="overlap" class.begins={day == first} class.ends={day == last}></i>
  }
}

pub view SaleRow(sale: Size, calendar: List<Day>, pinnable: List<Day>) {
  seller = desk.chain.households.get(sale + 1) else return

  <div class="lane completion" role="row">
    <div class="label" role="rowheader"><small>"↓ {phrases.home(seller)}"</small></div>
    for column, day in calendar key day {
      is_planned = desk.shown_plan.get(sale) == day
      state = sale_state(
        seller.pinned == day,
        is_planned,
        pinnable.has(day),
        day < desk.today,
        not desk.open_questions.is_empty(),
      )
      <Cell
        row={sale * 2 + 1}
        column={column}
        day={day}
        class.new-week={starts_week(calendar, column)}
        aria-label="{phrases.home(seller)}, {short_date(day)}: {state}"
        on.click={if is_first_click(event) { desk.toggle_pin(sale, day) }}
      >
        if seller.pinned == day {
          <i class="stop pinned"><Icon name={icons.pin}/></i>
        } else if is_planned {
          <i class="stop"><Icon name={icons.key_round}/></i>
        } else if pinnable.has(day) {
          <i class="opening"></i>
        }
      </Cell>
    }
  </div>
}

table sale_state(
  is_pinned: Bool,
  is_planned: Bool,
  is_pinnable: Bool,
  is_past: Bool,
  is_asking: Bool,
) -> Str {
  true | _    | _    | _    | _    => "Pinned"
  _    | true | _    | _    | _    => "Proposed"
  _    | _    | true | _    | _    => "Would also work"
  _    | _    | _    | true | _    => "Past"
  _    | _    | _    | _    | true => "Not known yet"
  _    | _    | _    | _    | _    => "Wouldn’t work"
}

view Cell(row: Int, column: Int, day: Day, children: view(), ...button) {
  <button
    class="plain cell"
    role="gridcell"
    id={cursor.id(row, column)}
    tabindex={cursor.tab_index(row, column)}
    on.focus={cursor.put(row, column)}
    on.pointerenter={brush.reach(day)}
    ...
  >
    children()
  </button>
}
