// A column for each working day, with a row for each household and each sale. The plan runs down
// it as a line, which steps sideways wherever someone is between homes, or owns both.
import page
import ../desk
import ../model/days { Day }
import ../model/openings { Obstacle }
import ../wording/dates
import ./brush
import ./cursor
import ./calendar_rows { HouseholdRow, SaleRow, starts_week }

pub view Calendar() {
  live calendar = desk.chain.calendar()
  live pinnable = openings.pinnable_days(desk.chain, desk.today)

  task follow_the_plan {
    restart on desk.shown_plan

    // The calendar holds still while she's working in it.
    await next_draw()
    if Window.find("#calendar:hover, #calendar :focus-visible", "id").is_empty() {
      reveal_first_moving_day()
    }
  }

  <section
    class="panel calendar"
    class.trial={desk.preview is not none}
    on.pointerup={brush.release()}
    on.pointerleave={brush.cancel()}
  >
    <h2>
      "Who can move when" if desk.preview is not none { <small>" if this is agreed"</small> }
    </h2>
    <p class="hint">
      "Click or drag over a household’s days to rule them in or out. Click a dot to pin that sale."
    </p>
    <div class="scroller" id="calendar">
      <div class="days" role="grid" aria-label="Calendar" on.keydown={cursor.press(event)}>
        <Dates calendar={@calendar}/>
        for position in desk.chain.positions() {
          <HouseholdRow position={position} calendar={@calendar}/>
          if @pinnable.get(position) is some(open_days) {
            <SaleRow sale={position} calendar={@calendar} pinnable={open_days}/>
          }
        }
      </div>
    </div>
    <Legend/>
  </section>
}

fn reveal_first_moving_day() {
  frame = page.rect("#calendar") else return
  whole = page.rect("#calendar .days") else return
  labels = page.rect("#calendar .label") else return
  day = page.rect("#calendar .moving") else return
  if day.x >= frame.x + labels.width and day.x + day.width <= frame.x + frame.width { return }
  left = day.x - whole.x - labels.width - 2.0 * day.width
  Window.scroll("calendar", left.to_int_clamped(0, 100_000), 0)
}

view Dates(calendar: List<Day>) {
  <div class="lane dates" role="row">
    <div class="label" role="columnheader"><small>"Working days"</small></div>
    for column, day in calendar key day {
      is_new_month = column == 0 or days.date(calendar[column - 1]).month != days.date(day).month
      <div
        class="cell"
        class.new-week={starts_week(calendar, column)}
        class.past={day < desk.today}
        class.moving={desk.shown_plan.has(day)}
        role="columnheader"
        aria-label={dates.long_date(day)}
      >
        if is_new_month or starts_week(calendar, column) {
          <span class="month">{dates.month(day)[..3]}</span>
        }
        <small>{dates.weekday(day)[..1]}</small>
        <b>"{days.date(day).day}"</b>
      </div>
    }
  </div>
}

view Legend() {
  <ul class="legend">
    <li><span class="swatch slot"></span>"Free"</li>
    for obstacle in Obstacle.all {
      <li><span class="swatch slot is-{obstacle.name}"></span>{obstacle.label}</li>
    }
    <li><span class="swatch"><i class="wait"></i></span>"Between homes"</li>
    <li><span class="swatch"><i class="overlap"></i></span>"Owns both homes"</li>
    <li><span class="swatch"><i class="opening"></i></span>"Would also work"</li>
  </ul>
}
