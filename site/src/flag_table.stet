// A review's flags, to search, filter and sort. They start rarest first.
import fields
import locale
import extra/data_table { DataTable, FilterOption, Query, column }
import ../../src/flags { ListedFlag, Status }
import ./flag_parts { StatusBadge, peer_count, scope_label, status_label }
import ./layout { TwoLines }
import ./name_filter { NameFilter }

// A link names these fields to sort and filter by. `system` is a key.
data Row { name: Text, system: Text, number: Int, asked: Text, status: Status, flag: ListedFlag }

Row is fields.Fields

pub view FlagTable(flags: List<ListedFlag>, query: Query, on.query: Query) {
  live systems = NameFilter(flags.map(flag => flag.system))
  live rows = flags.map(flag => Row {
    name: flag.name,
    system: @systems.key(flag.system),
    number: flag.number,
    asked: flag.asked,
    status: flag.status,
    flag,
  })

  live statuses = Status.all.map(it => FilterOption { value: it.name, label: status_label(it) })
  live columns = [
    column("name", "Employee", also_shows: ["flag.title", "flag.department"]),
    @systems.column("system", "System", "flag.system"),
    column("number", "Held by", searchable: false),
    column("asked", "Asked", filter: true),
    column("status", "Status", options: @statuses, cell_class: "card-top"),
    column("flag.reason", "Reason", sortable: false, cell_class: "wrap", also_shows: [
      "flag.decided_by",
    ]),
  ]
  live table = data_table.table(
    @rows,
    row => "{row.number}",
    @columns,
    name_filter.with_keys(query, "system"),
    default_sort: "number",
    on.query: on.query(value),
  )

  <DataTable table={@table} label="All flags" empty="There are no flags here.">
    view cell(row, field) {
      flag = row.flag
      match field {
        "name" => <FlagLink flag={flag}/>
        "system" => "{flag.system}"
        "number" => <TwoLines detail={scope_label(flag.scope)}>
          {peer_count(flag.holders, flag.peers)}
        </TwoLines>
        "status" => <FlagStatus flag={flag}/>
        "flag.reason" => if flag.decided_at is not none {
          <TwoLines detail={flag.decided_by}>{flag.reason}</TwoLines>
        }
        else => "{@table.cell_text(row, field)}"
      }
    }
  </DataTable>
}

view FlagLink(flag: ListedFlag) {
  <TwoLines detail="{flag.title}, {flag.department}">
    <a class="row-link" href="/reviews/{flag.review}/flags/{flag.number}">{flag.name}</a>
  </TwoLines>
}

view FlagStatus(flag: ListedFlag) {
  <TwoLines detail={flag.approved_through.map(day => Text("Through {locale.date(day)}")) else ""}>
    <StatusBadge status={flag.status}/>
  </TwoLines>
}
