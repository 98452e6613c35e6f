// Every loading that has been recorded, newest first.
import locale
import extra/data_table { Query }
import ../../src/records
import ./layout { Shell }
import ./times { length }

view LoadingsScreen(
  edit search: Text = "",
  edit filter: Text = "",
  edit sort: Text = "",
  edit page: Int = 1,
  edit page_size: Int = 25,
) at "/loadings" in Shell {
  live query = Query {
    search: @search,
    filter: @filter,
    sort: @sort,
    page: @page,
    page_size: @page_size,
  }

  live found = await Server.records.list(Query {
    search: @search,
    filter: @filter,
    sort: @sort,
    page: @page,
    page_size: @page_size,
  })

  live columns = [
    data_table.column("batch", "Batch"),
    data_table.column("dryer", "Dryer"),
    data_table.column("loaded_at", "Loaded"),
    data_table.column("loaded_by", "By"),
    data_table.column("to_spare", "Time to spare"),
  ]
  live table = data_table.table(
    @found.rows,
    row => row.id,
    @columns,
    @query,
    default_sort: "-loaded_at",
    server_total: @found.total,
    is_loading: @found.query != @query,
    on.query: (@search, @filter, @sort, @page, @page_size) = value.parts(),
  )

  <title>"Loadings"</title>
  <main class="flow">
    <header>
      <h1>"Loadings"</h1>
      <data_table.Search table={@table} label="Batch, dryer or person"/>
    </header>
    <data_table.Table table={@table} label="Loadings" empty="No loading has been recorded yet.">
      view cell(row, field) {
        match field {
          "batch" => <a class="row-link" href="/loadings/{row.dryer_id}/{row.id}">{row.batch}</a>
          "loaded_at" => "{locale.date_time(row.loaded_at)}"
          "to_spare" => "{length(row.to_spare)}"
          else => "{@table.cell_text(row, field)}"
        }
      }
    </data_table.Table>
    <data_table.Footer table={@table}/>
  </main>
}
