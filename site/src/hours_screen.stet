// The lab's timesheet for one month.
import icons { Icon }
import locale
import time
import extra/data_table
import ../../share/work { in_hours }
import ../../src/ledger
import ./badges { Figure }
import ./layout { Shell }
import ./ledger_table { Breakdown, LedgerTable }

view HoursScreen(month: time.YearMonth? = none) at "/hours" in Shell {
  live sheet = await Server.ledger.of_month(month)
  live table = data_table.table(@sheet.lines, ledger_table.id_of, ledger_table.columns)
  live lines = @table.matching_rows()

  <title>"Hours"</title>
  <header>
    <h1>"Hours in {locale.date(@sheet.month.first_day(), :month_and_year)}"</h1>
    <MonthLink to={@sheet.month.plus_months(-1)} aria-label="Previous month">
      <Icon name={icons.chevron_left}/>
    </MonthLink>
    <MonthLink to={@sheet.month.plus_months(1)} aria-label="Next month">
      <Icon name={icons.chevron_right}/>
    </MonthLink>
  </header>
  <div class="with-aside">
    <section>
      <data_table.Toolbar table={@table}/>
      <LedgerTable table={@table} empty="No hours were logged for this month."/>
    </section>
    <aside>
      <dl class="stats">
        <Figure
          name="Total"
          amount={in_hours(@lines.sum(line => line.counted))}
          hint="Of the entries that match"
        />
      </dl>
      <Breakdown title="By person" lines={@lines} by={:who}/>
      <Breakdown title="By method" lines={@lines} by={:method}/>
    </aside>
  </div>
}

view MonthLink(to: time.YearMonth?, children: view(), ...a) {
  if to is some(month) {
    <a class="button icon" href="/hours?month={month}" ...>children()</a>
  }
}
