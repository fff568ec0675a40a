// After the last year there's no plan to list, so this has how each street ended up.
import fields
import extra/data_table { DataTable, column }
import ../map/atlas { blocks }
import ../rules/layout { StreetId }
import ../rules/pavement { Score }
import ../state
import ./street_file { StreetLink }

data Row { id: StreetId, name: Text, upkeep: Score, worst_first: Score }

Row is fields.Fields

fn row_of(id: StreetId) -> Row {
  Row {
    id,
    name: blocks[id].name,
    upkeep: state.session.town(:upkeep).streets[id].pavement.score(),
    worst_first: state.session.town(:worst_first).streets[id].pavement.score(),
  }
}

pub view FinalScores() {
  live rows = List.filled_by(blocks.size, id => row_of(id))
  live columns = [
    column("name", "Street"),
    column("upkeep", "Score in Sealbury"),
    column("worst_first", "Score in Worstead"),
  ]
  live table = data_table.table(@rows, row => row.name, @columns)

  <p class="muted">
    "The thirty years are over, and this is how the streets ended up. Go back on the timeline to "
    "see a year's list."
  </p>
  <DataTable table={@table} label="Final scores">
    view cell(row, field) {
      if field == "name" { <StreetLink id={row.id}/> } else { "{@table.cell_text(row, field)}" }
    }
  </DataTable>
}
