// A data table searches its records' fields, which aren't what our cells show. So we find its rows.
import fields
import text_search
import extra/data_table { Column, Query }

// The table still searches these itself, so its first column has to say `also_shows: ["shown"]`.
pub data Found<T> { record: T, shown: Text }

pub Found<T: fields.Fields> is fields.Fields

// `rows` has the records whose cells show each word. `cell_text` is given a column's field.
pub helper matching<T: Copy + Owned>(
  records: List<T>,
  query: Query,
  columns: [Column],
  cell_text: fn(T, Str) -> Text,
) {
  live words = query.search_words()
  live is_searching = not @words.is_empty()

  // Formatting every row is slow, so it's done as a search begins, and not at each key.
  live all = records.map(record => {
    if not @is_searching { return Found { record, shown: "" } }
    cells = columns.map(column => cell_text(record, column.field))
    Found { record, shown: text_search.fold(cells.join(" ")) }
  })

  pub live rows: List<Found<T>> = @all.filter(it => @words.all(word => it.shown.contains(word)))
}
