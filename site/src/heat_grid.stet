// The complaint's share under each pair of two traits' values. A higher share is drawn hotter.
import fields
import extra/data_table { Column }
import ../../share/contrast { Tally, least_calls }
import ../../src/crossing { Crossing }
import ./shares { Track }
import ./wording

data Line { id: Int, name: Text }

Line is fields.Fields

// A square is known by the ids of its row's value and its column's.
pub view HeatGrid(grid: Crossing, chosen: (Int, Int)?, on.choose: (Int, Int)) {
  live lines = grid.rows.values.map(it => Line { id: it.id, name: it.name })
  live table = data_table.table(@lines, line => "{line.id}", columns_of(grid))

  <data_table.Table
    table={@table}
    label="Shares of {grid.complaint.name}"
    cards={false}
    class="heat pin-first"
    empty="This trait has no values yet."
  >
    view cell(line, field) {
      if grid.columns.values.first_where(it => "{it.id}" == field) is some(column) {
        ids = (line.id, column.id)
        tally = grid.cells.first_where(it => it.pair.value_ids() == ids)?.pair.together.inside
          else Tally {}
        <Square
          name="{line.name} with {column.name}"
          tally={tally}
          is_chosen={chosen == ids}
          on.click={on.choose(ids)}
        />
      } else {
        <strong>{line.name}</strong>
      }
    }
  </data_table.Table>
  if @table.page_count > 1 { <data_table.Footer table={@table}/> }
}

fn columns_of(grid: Crossing) -> List<Column> {
  var columns =
    grid.columns.values.map(it => data_table.column("{it.id}", it.name, has_data: false))
  columns.insert(0, data_table.column("name", grid.rows.name, sortable: false))
  columns
}

view Square(name: Str, tally: Tally, is_chosen: Bool, on.click) {
  <button
    class="plain square"
    class.thin={tally.calls < least_calls}
    style.--heat="{Track.whole.filled_by(tally)}%"
    aria-label="{name}: {wording.hits_of_calls(tally)}"
    aria-pressed={is_chosen}
    disabled={tally.calls == 0}
    on.click={on.click()}
  >
    if tally.calls == 0 {
      <small>"No calls"</small>
    } else {
      <b>"{wording.share(tally)} "</b>
      <small>{wording.hits_of_calls(tally)}</small>
    }
  </button>
}
