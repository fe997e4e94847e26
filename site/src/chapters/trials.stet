// The speed diagram's points as a table.
import fields
import extra/data_table { column }
import widgets/toasts
import ../figures
import ../notebook
import ../rules/logbook { Trial }

pub data Row { heading: Int, sheet: Int, board: Int, headway: Int, slip: Int, upwind: Int }
pub Row is fields.Fields

fn row_of(trial: Trial) -> Row {
  Row {
    heading: trial.setting.heading,
    sheet: trial.setting.sheet,
    board: trial.setting.board,
    headway: trial.headway,
    slip: trial.slip,
    upwind: trial.upwind,
  }
}

fn cell_text(row: Row, field: Str) -> Text {
  match field {
    "heading" => figures.direction(row.heading)
    "sheet" => "{row.sheet}°"
    "board" => "{row.board}%"
    "headway" => figures.knots(row.headway)
    "slip" => figures.knots(row.slip)
    else => figures.knots(row.upwind)
  }
}

action clear_diagram() {
  overlap if running

  cleared = notebook.logbook.trials.values().map(trial => trial.setting)
  notebook.clear_trials()
  if await toasts.show_with_button("The diagram was cleared.", "Bring it back") {
    notebook.add_trials(cleared)
  }
}

pub fn forget_cleared() { clear_diagram.stop() }

pub view Trials() {
  live columns = [
    column("heading", "Heading"),
    column("upwind", "Upwind", numeric: true),
    column("headway", "Speed", numeric: true),
    column("slip", "Slip", numeric: true),
    column("sheet", "Sail", numeric: true),
    column("board", "Board", numeric: true),
  ]
  live rows = notebook.logbook.by_heading().map(row_of)
  live table = data_table.table(@rows, row => "{row.heading}", @columns, default_sort: "-upwind")

  <details>
    <summary>"Your best run on each heading ({@rows.size})"</summary>
    <data_table.Table table={@table} label="Headings tried" cards={false}>
      view cell(row, field) { {cell_text(row, field)} }
    </data_table.Table>
    if @table.page_count > 1 { <data_table.Footer table={@table}/> }
    <button class="small" on.click={clear_diagram()}>"Clear the diagram"</button>
  </details>
}
