import fields
import extra/data_table

const short_table_rows = 10

// A table that only has a search box and pages once it's long enough to need them.
pub view Listing<T: fields.Fields + Owned + Copy>(
  table: data_table.table<T>,
  label: Str,
  cell: view(T, Text),
) {
  live is_long = table.records.size > short_table_rows

  <div class="stack listing">
    if @is_long {
      <div class="row listing-tools">
        <data_table.Search table={table} label="Search {label.lower_ascii()}"/>
        for column in table.all_columns.filter(it => it.filter) key column.field {
          <data_table.Filter table={table} field={column.field}/>
        }
      </div>
    }
    <data_table.Table table={table} label={label} cell={cell}/>
    if @is_long {
      <data_table.Footer table={table} label="Pages of {label.lower_ascii()}"/>
    }
  </div>
}
