// A specimen's hours for a period, with the form that chooses it.
import icons { Icon }
import locale
import time
import ../../share/work { in_hours }
import ../../src/periods { Period, Report }
import ./badges { Figure }
import ./forms { Field }
import ./ledger_table { Bars }

pub view PeriodReport(id: Int, report: Report, on.choose: Period) {
  live period = report.period

  <section class="period">
    <h2>"Hours for a period"</h2>
    // allow(unchecked-edit): This only asks a question.
    <form
      key={id}
      data-never-store=""
      on.submit={
        chosen = await Server.periods.of_specimen(id, form)
        await on.choose(chosen.period)
      }
    >
      <div class="days">
        <Field label="First day" name="first" type="date" value={@period.first}/>
        <Field label="Last day" name="last" type="date" value={@period.last}/>
      </div>
      <button>"Show this period"</button>
    </form>
    <dl class="stats">
      <Figure
        name={described(@period)}
        amount={in_hours(report.hours)}
        hint="Worked in this period"
      />
    </dl>
    <a
      class="button"
      href="/specimens/{id}/hours.csv?first={written(@period.first)}&last={written(@period.last)}"
      download
    >
      <Icon name={icons.download}/>"Download CSV"
    </a>
  </section>
  <Bars title="By person" totals={report.by_person} by={:who}/>
  <Bars title="By method" totals={report.by_method} by={:method}/>
}

fn written(day: time.Date?) -> Text {
  if day is some(it) { "{it}" } else { "" }
}

fn described(period: Period) -> Text {
  match (period.first, period.last) {
    (some(first), some(last)) => "{locale.date(first)} through {locale.date(last)}"
    (some(first), none) => "From {locale.date(first)}"
    (none, some(last)) => "Through {locale.date(last)}"
    (none, none) => "All time"
  }
}
