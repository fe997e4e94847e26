// A course's legs as a table, whose last column adds up to the finish time.
import fields
import extra/data_table { column }
import ../figures
import ../rules/timetable { Leg }

pub data Row { leg: Int, heading: Text, track: Text, turn: Text, sailing: Text, clock: Text }
pub Row is fields.Fields

fn rows_of(legs: [Leg]) -> List<Row> {
  arrivals = timetable.arrivals(legs)
  var rows = List<Row>()
  for i, leg in legs {
    rows.push(Row {
      leg: i + 1,
      heading: if leg.seconds is none { "too close" } else { figures.direction(leg.heading) },
      track: "{leg.track()}°",
      turn: figures.seconds(leg.turn.seconds),
      sailing: figures.seconds(leg.seconds),
      clock: figures.seconds(arrivals.get(i)),
    })
  }

  rows
}

pub view Legs(label: Str, legs: List<Leg>) {
  live columns = [
    column("leg", "Leg", sortable: false),
    column("heading", "Heading", sortable: false),
    column("track", "Track", sortable: false, numeric: true),
    column("turn", "Turn", sortable: false, numeric: true),
    column("sailing", "Sailing", sortable: false, numeric: true),
    column("clock", "Clock", sortable: false, numeric: true),
  ]
  live table = data_table.table(rows_of(legs), row => "{row.leg}", @columns)

  <details>
    <summary>{label}</summary>
    <data_table.Table table={@table} label={label} cards={false}/>
  </details>
}
