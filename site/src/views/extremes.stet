// The table of extremes, each with the one loading that gives it.
import fields
import extra/data_table
import ../engine/report { Report, Scope }
import ../language/distances { distance }
import ../sheet/schedule { Entry, schedule }
import ../sheet/wording { lane_in, position_in, scope_name }
import ../viewing
import ./tables { ExtremeButton, Phrases, numbers, one_page, words }

data ExtremeRow {
  index: Int,
  place: Text,
  name: Text,
  value: F64,
  x: Text,
  case: Text,
  vehicle: Text,
  lane: Text,
}

ExtremeRow is fields.Fields

fn row_for(index: Size, entry: Entry, report: Report) -> ExtremeRow {
  extreme = entry.extreme
  ExtremeRow {
    index,
    place: entry.place,
    name: entry.name,
    value: extreme.reading.value,
    x: distance(extreme.reading.x),
    case: report.cases[extreme.scenario.case].name,
    vehicle: position_in(report, extreme.scenario),
    lane: lane_in(extreme.scenario),
  }
}

pub view Extremes(report: Report, scope: Scope) {
  live lane_column: List<data_table.Column> = if report.has_lane() {
    [words("lane", "Lane load")]
  } else {
    []
  }

  live columns = [
    data_table.column("place", "Where", sortable: false, filter: true),
    data_table.column("name", "Extreme", sortable: false, filter: true),
    numbers("value", "Value"),
    numbers("x", "At"),
    words("case", "Case"),
    words("vehicle", "Vehicle"),
  ] + @lane_column
  live entries = schedule(report, scope)
  live rows = List.filled_by(@entries.size, i => row_for(i, @entries[i], report))
  var query = one_page
  live table = data_table.table(
    @rows,
    row => "{row.place} {row.name}",
    @columns,
    @query,
    on.query: @query = value,
  )

  <section id="extremes" class.has-lane={report.has_lane()}>
    <header>
      <h3>"Extremes of {scope_name(report, scope)}"</h3>
      <data_table.Filter table={@table} field="place"/>
      <data_table.Filter table={@table} field="name"/>
    </header>
    <data_table.Table table={@table} label="Extremes" cards={false}>
      view cell(row, field) {
        entry = @entries.get(row.index) else return
        match field {
          "value" => <ExtremeButton
            extreme={entry.extreme}
            on.click={viewing.show_peak(entry.extreme.query)}
          />
          "lane" => <Phrases text={row.lane}/>
          else => "{@table.cell_text(row, field)}"
        }
      }
    </data_table.Table>
  </section>
}
