// The roads in a table, which says what the map's tooltips do and needs no pointer.
import fields
import extra/data_table
import ../console/wording
import ../rules/clock { Minute, dawn }
import ../rules/district { Road }
import ../rules/drill { Drill }
import ../rules/risk

data Line { name: Text, title: Text, ends: Text, minutes: Int, closes: Minute, limit: Text }

Line is fields.Fields

fn line_for(drill: Drill, road: Road) -> Line {
  Line {
    name: road.name,
    title: road.title,
    ends: "{road.start.title} to {road.end.title}",
    minutes: road.minutes,
    // Those that stay open are sorted last.
    closes: drill.forecast.closings.times.get(road) else dawn + 1,
    limit: road.threat.map(wording.limit_text) else "",
  }
}

pub view RoadTable(drill: Drill) {
  live columns = [
    data_table.column("title", "Road"),
    data_table.column("ends", "Between"),
    data_table.column("minutes", "Drive"),
    data_table.column("closes", "Closing"),
    data_table.column("limit", "Limit", sortable: false),
  ]
  live lines = data_table.table(
    Road.all.map(road => line_for(drill, road)),
    line => line.name,
    @columns,
    default_sort: "closes",
  )

  <div class="roads-table">
    <data_table.Table table={@lines} label="Roads" cards={false}>
      view cell(line, field) {
        road = Road.from_name(line.name) else panic("each line is named for its road")
        match field {
          "minutes" => "{line.minutes} min"
          "closes" => <span
            class="closing-state risk-{risk.of_road(drill, road).name}"
            data-road={road.name}
          >
            {wording.closing_text(drill, road)}
          </span>
          else => "{@lines.cell_text(line, field)}"
        }
      }
    </data_table.Table>
  </div>
}
