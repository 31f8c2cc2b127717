// Any two traits as a grid, for following a hunch, or seeing why a pair isn't listed.
import ../../share/catalog { Choice }
import ../../share/period { Period }
import ../../src/crossing { Cell, Crossing }
import ../../src/lists
import ./getting_started { SampleNotice }
import ./heat_grid { HeatGrid }
import ./layout { PeriodSelect, Shell }
import ./pair_panel { PairPanel }
import ./set_aside_bar { AllSetAside, SetAsideBar, hides_complaint }

view CompareScreen(
  edit complaint: Int? = none,
  edit rows: Int? = none,
  edit columns: Int? = none,
  edit row: Int? = none,
  edit column: Int? = none,
  edit period: Period = :ever,
  edit include_issues: Bool = false,
) at "/compare" in Shell {
  live catalog = await Server.lists.all()
  live found = await Server.crossing.grid(@complaint, @rows, @columns, @period, @include_issues)
  live traits = @catalog.active_traits().map(it => it.as_choice())

  <title>"Compare two traits"</title>
  <main class="flow">
    <header>
      <hgroup>
        <h1>"Compare two traits"</h1>
        <p>"Pick a square to see whether that pair is listed, and why."</p>
        if @found is some(grid) { <SampleNotice count={grid.sample_count}/> }
      </hgroup>
      <PeriodSelect period={@period} on.change={@period = value}/>
    </header>
    if @found is some(grid) {
      chosen = chosen_cell(grid, @row, @column)
      <SetAsideBar set_aside={grid.set_aside} include_issues={edit @include_issues}/>
      if hides_complaint(grid.set_aside) {
        <AllSetAside complaint={grid.complaint.name} count={grid.set_aside.hits}/>
      }
      <div class="compare">
        <div class="stack">
          <div class="pickers">
            <Picker
              label="Complaint"
              choices={@catalog.complaints}
              chosen={grid.complaint.id}
              on.change={@complaint = value}
            />
            <Picker
              label="Rows"
              choices={@traits}
              chosen={grid.rows.id}
              on.change={(@rows, @columns) = (value, grid.columns.id)}
            />
            <Picker
              label="Columns"
              choices={@traits.filter(it => it.id != grid.rows.id)}
              chosen={grid.columns.id}
              on.change={@columns = value}
            />
          </div>
          <HeatGrid
            grid={grid}
            chosen={chosen?.pair.value_ids()}
            on.choose={(@row, @column) = (value.0, value.1)}
          />
          <p class="muted left-out">
            "{grid.left_out.with_noun("call", "calls")} left out, since one of these traits is unknown."
          </p>
        </div>
        if chosen is some(cell) {
          <PairPanel
            catalog={@catalog}
            complaint_id={grid.complaint.id}
            cell={cell}
            period={@period}
            include_issues={grid.set_aside.is_included}
          />
        } else if grid.set_aside.calls > 0 and not grid.set_aside.is_included {
          <p class="empty">
            "Apart from those set aside, no call in this period has both of these traits."
          </p>
        } else {
          <p class="empty">"No call in this period has both of these traits."</p>
        }
      </div>
    } else {
      <p class="empty">"A lead has to list a complaint and two traits first."</p>
    }
  </main>
}

// Until the person picks a cell, it's the one with the best evidence, and then the most hits.
fn chosen_cell(grid: Crossing, row_id: Int?, column_id: Int?) -> Cell? {
  grid.cells.max_by(cell => {
    (first, second) = cell.pair.value_ids()
    (first == row_id and second == column_id, -Int(cell.evidence), cell.pair.together.inside.hits)
  })
}

view Picker(label: Str, choices: [Choice], chosen: Int, on.change: Int) {
  <label>
    {label}
    <select value={chosen} on.change={on.change(value)}>
      for choice in choices { <option value={choice.id}>{choice.name}</option> }
    </select>
  </label>
}
