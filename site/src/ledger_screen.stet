// Every promise, to search when a reader asks what became of one.
import calls
import locale
import extra/data_table { DataTable, FilterOption, Query }
import ../../share/job_status { JobStatus }
import ../../src/ledger
import ./dates
import ./job_row { HowOften }
import ./layout { Shell }

live columns = [
  data_table.column("title", "Promise", cell_class: "wrap"),
  data_table.column("stop", "Stop"),
  data_table.column("promised", "Promised"),

  // This has nothing to do with standing promises. It keeps its key, which goes in the address.
  data_table.column("standing", "Status", options: JobStatus.all.map(it => FilterOption {
    value: it.name,
    label: it.label,
  })),
  data_table.column("deadline", "Deadline", sortable: false),
]

view LedgerScreen(
  edit filter: Text = "",
  edit sort: Text = "",
  edit page: Int = 1,
  edit page_size: Int = 25,
) at "/promises" in Shell {
  // This may be a reader's name, so it isn't a parameter, which would put it in the address.
  var search = ""

  live unsearched = await Server.ledger.search(Query {
    filter: @filter,
    sort: @sort,
    page: @page,
    page_size: @page_size,
  })

  live query = Query {
    search: @search,
    filter: @filter,
    sort: @sort,
    page: @page,
    page_size: @page_size,
  }

  // An awaited query can only take parameters, so the search has one that isn't awaited.
  live searched = Server.ledger.search(@query)
  live latest = calls.keep_previous(@searched)
  live found = if @search.is_empty() { @unsearched } else { @latest.value else @unsearched }

  live table = data_table.table(
    @found.rows,
    entry => entry.id,
    @columns,
    @query,
    default_sort: "-promised",
    server_total: @found.total,
    is_loading: @found.query != @query,
    on.query: (@search, @filter, @sort, @page, @page_size) = value.parts(),
  )

  <title>"Promises"</title>
  <header>
    <hgroup>
      <h1>"Promises"</h1><p>"Everything that has been promised, and what became of it."</p>
    </hgroup>
  </header>

  // Stet stores what's typed in a field, and so does the browser, to restore a tab. The table has
  // no way to tell its search box otherwise, so the box gets that from this form.
  <form class="full-form" data-never-store="" autocomplete="off" on.submit={}>
    <DataTable table={@table} label="Promises" empty="No promises have been recorded yet.">
      view cell(entry, field) {
        match field {
          "title" => {
            <a class="row-link" href="/promises/{entry.id}">{entry.title}</a>
            if not entry.reader.is_empty() { <small>" for {entry.reader}"</small> }
            <HowOften frequency={entry.frequency}/>
          }
          "stop" => "{entry.stop}"
          "promised" => "{locale.date(entry.promised)}"
          "standing" => <span class="badge {entry.standing.tone}">{entry.standing.label}</span>
          else => "{entry.deadline.map(date => dates.day(date)) else ""}"
        }
      }
    </DataTable>
  </form>
}
