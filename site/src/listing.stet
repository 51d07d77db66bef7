import fields
import extra/data_table

const short_table_rows = 10
const usual_page_size = data_table.Query {}.page_size

// A table that only has a search box and pages once it's long enough to need them. With `cards`,
// each row becomes a card on a phone.
pub view Listing<T: fields.Fields + Owned + Copy>(
  table: data_table.table<T>,
  label: Str,
  cards: Bool = true,
  cell: view(T, Text),
) {
  <div class="stack">
    // A table that shrinks keeps its tools while they're in use, or its rows could stay hidden.
    if table.records.size > short_table_rows or table.shown_query.is_filtered() {
      <div class="row not-printed">
        <data_table.Search table={table} label="Search {label.lower_ascii()}"/>
        for column in table.all_columns.filter(it => it.filter) key column.field {
          <data_table.Filter table={table} field={column.field}/>
        }
      </div>
    }
    <data_table.Table table={table} label={label} cards={cards} cell={cell}/>
    if table.page_count > 1 or table.shown_query.page_size != usual_page_size {
      <data_table.Footer table={table} label="Pages of {label.lower_ascii()}"/>
    }
  </div>
}
