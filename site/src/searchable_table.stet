// A table that's sorted by its records' fields, and searched by the text that its cells show.
import fields
import text_search
import extra/data_table { Query }

// `field` is a case that has the name of the record's field that the column sorts by.
pub data Column<F> { field: F, label: Text, cell_class: HtmlName? = none }

fn Column.path<F: Shown>(self) -> Text { "record.{@field}" }

// A data table searches its records' fields, which aren't what our cells show. So we find its rows.
// It then searches those again, so it has to be given the text in which they were found.
data Found<T> { record: T, shown: Text }

Found<T: fields.Fields> is fields.Fields

// The rows start in the order of the first column, and end with their `actions`, which a search
// doesn't read. A `heading` goes beside the search box.
pub view SearchableTable<T: fields.Fields + Copy + Owned, F: Shown + Copy + Owned>(
  records: List<T>,
  id_of: fn(T) -> Text,
  columns: List<Column<F>>,
  cell_text: fn(T, F) -> Text,
  label: Str,
  heading: Str? = none,
  empty: Str = "",
  actions_width: data_table.Width = 56,
  cell: view(T, F),
  actions: view(T),
) {
  var query = Query {}
  live words = @query.search_words()
  live is_searching = not @words.is_empty()

  // Formatting every row is slow, so it's done as a search begins, and not at each key.
  live all = records.map(record => {
    if not @is_searching { return Found { record, shown: "" } }
    cells = columns.map(column => cell_text(record, column.field))
    Found { record, shown: text_search.fold(cells.join(" ")) }
  })

  live rows = @all.filter(it => @words.all(word => it.shown.contains(word)))
  live fields_by_path = Map.of(columns, column => (column.path(), column.field))
  live table_columns =
    for_data_table(columns) + [data_table.actions_column("Actions", actions_width)]
  live table = data_table.table(
    @rows,
    found => id_of(found.record),
    @table_columns,
    @query,
    default_sort: columns.first()?.path() else "",
    on.query: @query = value,
  )

  if heading is some(text) {
    <div class="row">
      <h2>{text}</h2>
      <div class="end"><data_table.Search table={@table}/></div>
    </div>
  } else {
    <data_table.Search table={@table}/>
  }
  <data_table.Table table={@table} label={label} empty={empty}>
    // Table would use a `cell` twice, which an optimized build refuses for one that calls our
    // caller's markup. So this draws the body, just as Table does.
    view body() {
      <data_table.Rows table={@table}>
        view row(index, row) {
          <data_table.TableRow table={@table} index={index} row={row}>
            view cell(found, path) {
              if @fields_by_path.get(path) is some(field) {
                cell(found.record, field)
              } else {
                actions(found.record)
              }
            }
          </data_table.TableRow>
        }
      </data_table.Rows>
    }
  </data_table.Table>
  if @table.page_count > 1 { <data_table.Footer table={@table}/> }
}

fn for_data_table<F: Shown>(columns: [Column<F>]) -> List<data_table.Column> {
  var converted =
    columns.map(it => data_table.column(it.path(), it.label, cell_class: it.cell_class))
  if not converted.is_empty() { converted[0].also_shows = ["shown"] }
  converted
}
