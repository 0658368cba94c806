// A data table searches its records' fields, which aren't what our cells show. So we find its rows.
import fields
import text_search
import extra/data_table { Column, Query }

// The table still searches these itself, so its first column has to say `also_shows: ["shown"]`.
pub data Found<T> { record: T, shown: Text }

pub Found<T: fields.Fields> is fields.Fields

// The records whose cells show each word of the search. `cell_text` is given a column's field.
pub fn matching<T: Copy + Owned>(
  records: [T],
  query: Query,
  columns: [Column],
  cell_text: fn(T, Str) -> Text,
) -> List<Found<T>> {
  words = query.search_words()
  if words.is_empty() { return records.map(record => Found { record, shown: "" }) }

  records
    .map(record => {
      cells = columns.map(column => cell_text(record, column.field))
      Found { record, shown: text_search.fold(cells.join(" ")) }
    })
    .filter(found => words.all(word => found.shown.contains(word)))
}
