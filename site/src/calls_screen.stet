// The table of every call, with a column and a filter for each trait.
import browser
import icons { Icon }
import extra/data_table { Column, DataTable, FilterOption, Query }
import widgets/relative_time { RelativeTime }
import ../../share/catalog { Catalog, Choice, set_aside_filter, trait_filter, unknown_filter_value }
import ../../share/period { Period }
import ../../src/call_search { CallRow }
import ../../src/call_sheet
import ../../src/lists
import ./layout { PeriodSelect, Shell }

view CallsScreen(
  edit search: Text = "",
  edit filter: Text = "",
  edit sort: Text = "",
  edit page: Int = 1,
  edit page_size: Int = 25,
) at "/calls" in Shell {
  live catalog = await Server.lists.all()
  live agents = await Server.call_search.agents()
  live found = await Server.call_search.list(Query {
    search: @search,
    filter: @filter,
    sort: @sort,
    page: @page,
    page_size: @page_size,
  })

  live query = Query {
    search: @search,
    filter: @filter,
    sort: @sort,
    page: @page,
    page_size: @page_size,
  }

  live table = data_table.table(
    @found.rows,
    call => "{call.number}",
    columns(@catalog, @agents),
    @query,
    default_sort: "-number",
    server_total: @found.total,
    is_loading: @found.query != @query,
    own_filters: ["period", set_aside_filter],
    on.query: (@search, @filter, @sort, @page, @page_size) = value.parts(),
  )

  <title>"Calls"</title>
  <main class="flow">
    <header>
      <h1>"Calls"</h1>
      <button
        disabled={@found.total == 0}
        on.click={
          text = await Server.call_sheet.download(@query)
          Files.download(File([text], "calls.csv"))
        }
      >
        <Icon name={icons.download}/>"Download"
      </button>
    </header>
    if @found.set_aside > 0 {
      <p class="row muted set-aside">
        <span>
          "This leaves out {@found.set_aside.with_noun("matching call", "matching calls")}, set aside by "
          <a href="/issues">"known issues"</a>"."
        </span>
        <button class="link" on.click={@table.show(@query.with_filter_value(set_aside_filter, ""))}>
          "Include them"
        </button>
      </p>
    }
    <DataTable table={@table} label="Calls" empty="No calls have been logged yet.">
      view filters() {
        <PeriodSelect
          period={Period.from_name(@query.filter_value("period")) else :ever}
          on.change={@table.show(
            @query.with_filter_value("period", if value is :ever { "" } else { value.name })
          )}
        />
      }
      view cell(call, field) { <Cell call={call} field={field}/> }
    </DataTable>
  </main>
}

view Cell(call: CallRow, field: Str) {
  match field {
    "number" => <a class="row-link" href="/calls/{call.number}">"#{call.number}"</a>
    "complaint" => <strong>{call.complaint}</strong>
    "agent" => "{call.agent}"
    "logged_at" => <RelativeTime class="muted" at={call.logged_at} is_past={true}/>
    else => {
      if call.values.first_where(it => trait_filter(it.trait_id) == field) is some(known) {
        {known.name}
      } else {
        <span class="muted" title="Unknown">"–"</span>
      }
    }
  }
}

fn columns(catalog: Catalog, agents: [FilterOption]) -> List<Column> {
  var all: List<Column> = [
    data_table.column("number", "Call"),
    data_table.column("complaint", "Complaint", options: options_for(catalog.complaints)),
  ]

  for listed in catalog.active_traits() {
    var options = options_for(listed.values)
    options.push(FilterOption { value: unknown_filter_value, label: "Unknown" })
    all.push(
      data_table.column(trait_filter(listed.id), listed.name, sortable: false, options: options)
    )
  }

  all.push(data_table.column("agent", "Agent", options: agents))
  all.push(data_table.column("logged_at", "Logged"))
  all
}

fn options_for(choices: [Choice]) -> List<FilterOption> {
  choices.map(it => FilterOption { value: "{it.id}", label: it.name })
}
