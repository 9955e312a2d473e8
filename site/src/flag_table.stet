// A review's flags, to search, filter and sort. They start rarest first.
import locale
import extra/data_table { DataTable, FilterOption, Query, column }
import ../../src/flags { ListedFlag, Status }
import ./flag_parts { StatusBadge, peer_count, scope_label, status_label }
import ./layout { TwoLines }

pub view FlagTable(rows: List<ListedFlag>, query: Query, on.query: Query) {
  live statuses = Status.all.map(it => FilterOption { value: it.name, label: status_label(it) })
  live columns = [
    column("name", "Employee", also_shows: ["title", "department"]),
    column("system", "System", filter: true),
    column("number", "Held by", searchable: false),
    column("asked", "Asked", filter: true),
    column("status", "Status", options: @statuses, cell_class: "card-top"),
    column("reason", "Reason", sortable: false, cell_class: "wrap", also_shows: ["decided_by"]),
  ]
  live table = data_table.table(
    rows,
    flag => "{flag.number}",
    @columns,
    query,
    default_sort: "number",
    on.query: on.query(value),
  )

  <DataTable table={@table} label="All flags" empty="There are no flags here.">
    view cell(flag, field) {
      match field {
        "name" => <FlagLink flag={flag}/>
        "number" => <TwoLines detail={scope_label(flag.scope)}>
          {peer_count(flag.holders, flag.peers)}
        </TwoLines>
        "status" => <FlagStatus flag={flag}/>
        "reason" => if flag.decided_at is not none {
          <TwoLines detail={flag.decided_by}>{flag.reason}</TwoLines>
        }
        else => "{@table.cell_text(flag, field)}"
      }
    }
  </DataTable>
}

view FlagLink(flag: ListedFlag) {
  <TwoLines detail="{flag.title}, {flag.department}">
    <a class="row-link" href="/reviews/{flag.review}/flags/{flag.number}">{flag.name}</a>
  </TwoLines>
}

view FlagStatus(flag: ListedFlag) {
  <TwoLines detail={flag.approved_through.map(day => Text("Through {locale.date(day)}")) else ""}>
    <StatusBadge status={flag.status}/>
  </TwoLines>
}
