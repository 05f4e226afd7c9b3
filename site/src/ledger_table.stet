// A table of logged hours, and the bars that add them up.
import icons { Icon }
import locale
import extra/data_table
import ../../share/work { Hours, in_hours, subtotals }
import ../../src/ledger { Line }
import ./hours_forms { LowerDialog, StrikeDialog }

pub const columns = [
  data_table.column("day", "Day"),
  data_table.column("label", "Piece", cell_class: "card-top"),
  data_table.column("who", "Who", filter: true, cell_class: "wrap"),
  data_table.column("method", "Work", filter: true, cell_class: "wrap", also_shows: ["note"]),
  data_table.column("counted", "Hours", cell_class: "card-top"),
  data_table.actions_column("Corrections", width: 96),  // A curator has two buttons.
]

pub fn id_of(line: Line) -> Text { "{line.piece_id}-{line.number}" }

pub view LedgerTable(table: data_table.table<Line>, empty: Str) {
  var lowering: Line? = none
  var striking: Line? = none

  <data_table.Table table={table} label="Hours" empty={empty} class="ledger in-pane">
    view cell(line, field) {
      match field {
        "day" => "{locale.date(line.day)}"
        "label" => <a class="tag" href="/pieces/{line.piece_id}">{line.label}</a>
        "method" => <Description line={line}/>
        "counted" => <Amount line={line}/>
        "actions" => <Corrections
          line={line}
          on.lower={@lowering = line}
          on.strike={@striking = line}
        />
        else => "{table.cell_text(line, field)}"
      }
    }
  </data_table.Table>
  if table.page_count > 1 { <data_table.Footer table={table}/> }
  if @lowering is some(line) { <LowerDialog line={line} on.close={@lowering = none}/> }
  if @striking is some(line) { <StrikeDialog line={line} on.close={@striking = none}/> }
}

view Description(line: Line) {
  <div>
    {line.method}
    if not line.note.is_blank() { <small class="muted">{line.note}</small> }
    for i, lowering in line.lowerings key i { <small class="danger">{lowering}</small> }
    if line.strike is some(strike) { <small class="danger">{strike}</small> }
  </div>
}

view Amount(line: Line) {
  <span>
    if line.counted != line.hours { <del>{in_hours(line.hours)}</del> " " }
    {in_hours(line.counted)}
  </span>
}

view Corrections(line: Line, on.lower, on.strike) {
  live entry = "{in_hours(line.counted)} on {line.label}, {locale.date(line.day)}"

  if line.may_lower {
    <button
      class="ghost icon small"
      title="Lower"
      aria-label="Lower {@entry}"
      on.click={on.lower()}
    >
      <Icon name={icons.clock_arrow_down}/>
    </button>
  }
  if line.may_strike {
    <button
      class="ghost icon small"
      title="Strike out"
      aria-label="Strike out {@entry}"
      on.click={on.strike()}
    >
      <Icon name={icons.strikethrough}/>
    </button>
  }
}

pub type Grouping = who | method

pub view Breakdown(title: Str, lines: [Line], by: Grouping) {
  live totals = subtotals(
    lines.map(line => (copy (if by is :who { line.who } else { line.method }), line.counted))
  )

  <Bars title={title} totals={@totals} by={by}/>
}

// `totals` has the largest first.
pub view Bars(title: Str, totals: [(Text, Hours)], by: Grouping) {
  if totals.first() is some((_, largest)) {
    <section>
      <h2>{title}</h2>
      <ul class="breakdown by-{by.name}">
        for (name, hours) in totals key name {
          <li>
            <span>{name}</span>
            " "
            <span class="number">{in_hours(hours)}</span>
            <span class="bar" style.width="{hours.units * 100 / largest.units}%"></span>
          </li>
        }
      </ul>
    </section>
  }
}
