// Asks what really happened on each date that has passed.
import icons { Icon }
import ../desk
import ../model/questions { Question }
import ../wording/dates { full_date }
import ../wording/phrases
import ./clicks { is_first_click }
import ./forms

pub view Questions() {
  <ul class="questions" aria-label="Dates to confirm" tabindex="-1">
    for question in desk.open_questions key question {
      match question {
        :exchange(day) => <Row
          question={question}
          text="Were contracts exchanged on {full_date(day)}?"
          yes="Exchanged"
          no="Not yet"
          on.no={forms.open(:chain)}
        />
        :sale(sale, day) => {
          home = phrases.home(desk.chain.households.get(sale + 1) else continue)
          <Row
            question={question}
            text="Did the sale of {home} complete on {full_date(day)}?"
            home={home}
            yes="Completed"
            no="Didn’t complete"
            on.no={desk.unpin(sale)}
          />
        }
      }
    }
  </ul>
}

// `home` tells one sale's buttons from another's, for a screen reader.
view Row(question: Question, text: Str, yes: Str, no: Str, home: Text? = none, on.no) {
  <li>
    <p>{text}</p>
    <div class="row screen-only">
      <button
        class="small"
        aria-label={home.map(it => "{yes}: {it}")}
        on.click={if is_first_click(event) { desk.confirm(question) }}
      >
        <Icon name={icons.check}/>{yes}
      </button>
      <button
        class="small"
        aria-label={home.map(it => "{no}: {it}")}
        on.click={if is_first_click(event) { on.no() }}
      >
        <Icon name={icons.x}/>{no}
      </button>
    </div>
  </li>
}
