// A table that can be filtered by system, department or job title.
import fields
import format { Flat }
import extra/data_table { Column, DataTable }
import ./name_filter { Kind, NameFilter }

// Each filter in `by_name` goes on the column that's named after its kind, which can't be the
// `default_sort`. The rest is as for a DataTable.
pub view NameTable<T: fields.Fields + Owned + Copy>(
  rows: List<T>,
  id_of: fn(T) -> Text,
  columns: [Column],
  by_name: [NameFilter],
  label: Str,
  empty: Str,
  cell: view(T, Text),
  filters: view(),
  default_sort: Str = "",
) {
  live keyed_rows = List.filled_by(rows.size, position => Keyed {
    row: Flat(rows[position]),
    system_key: key_at(by_name, :system, position),
    department_key: key_at(by_name, :department, position),
    title_key: key_at(by_name, :title, position),
  })

  live keyed_columns = columns.map(column => {
    by_name.first_where(it => it.kind.name == column.field)?.added_to(column) else column
  })

  live table = data_table.table(
    @keyed_rows,
    keyed => id_of(keyed.row.value),
    @keyed_columns,
    default_sort: default_sort,
  )

  <DataTable table={@table} label={label} empty={empty} filters={filters}>
    view cell(keyed, field) {
      cell(keyed.row.value, Kind.all.first_where(it => it.key_field == field)?.name else field)
    }
  </DataTable>
}

// The row's own fields keep their names. A key is empty if the table has no such filter.
data Keyed<T> { row: Flat<T>, system_key: Text, department_key: Text, title_key: Text }

Keyed<T: fields.Fields> is fields.Fields

fn key_at(by_name: [NameFilter], kind: Kind, position: Int) -> Text {
  place = by_name.find_where(it => it.kind == kind) else return ""
  by_name[place].keys[position]
}
