// The review's list of every household, and what became of it.
import fields
import extra/data_table { DataTable }
import ../rules/clock { Minute, time_text }
import ../rules/register { Entry }
import ../rules/review { Review }

data Line {
  name: Text,
  village: Text,
  people: Int,
  outcome: Text,
  shelter: Text = "",
  bus: Text = "",
  arrived: Minute? = none,
}

Line is fields.Fields

fn line_for(found: Review, entry: Entry) -> Line {
  household = entry.household
  line = Line {
    name: household.name,
    village: household.village.title(),
    people: household.people,
    outcome: found.outcome(entry).title,
  }

  match entry.standing {
    :sheltered(bus, shelter, since) => Line {
      ..line,
      shelter: shelter.title(),
      bus: bus.title(),
      arrived: since,
    }
    :riding(bus, _) => Line { ..line, bus: bus.title() }
    :home | :booked(_, _) => line
  }
}

pub view Households(found: Review, entries: [Entry]) {
  live columns = [
    data_table.column("name", "Household"),
    data_table.column("village", "Village", filter: true),
    data_table.column("people", "People", numeric: true, searchable: false),
    data_table.column("outcome", "Outcome", filter: true),
    data_table.column("shelter", "Shelter"),
    data_table.column("bus", "Bus"),
    data_table.column("arrived", "Arrived", numeric: true, searchable: false),
  ]
  live lines = data_table.table(
    entries.map(entry => line_for(found, entry)),
    line => "{line.name} of {line.village}",
    @columns,
  )

  <div class="households">
    <DataTable table={@lines} label="Households">
      view cell(line, field) {
        if field == "arrived" {
          {line.arrived.map(time_text) else ""}
        } else {
          {@lines.cell_text(line, field)}
        }
      }
    </DataTable>
  </div>
}
