// A review's flags, to search, filter and sort. They start rarest first.
import fields
import locale
import extra/data_table { DataTable, FilterOption, Query, column }
import ../../src/flags { ListedFlag, Status }
import ./flag_parts { StatusBadge, peer_count, scope_label, status_label }
import ./layout { TwoLines }
import ./name_filter { NameFilter }

// What the table sorts, filters and searches by. A table is slower for every field in a row, and
// for any that's nested, and a review can have 200,000. So this has its flag's position and not the
// flag, and holds its system's key itself in place of using a NameTable.
data Row {
  position: Int,
  number: Int,
  name: Text,
  title: Text,
  department: Text,
  system: Text,
  system_key: Text,
  asked: Text,
  status: Status,
  reason: Text,
  decided_by: Text,
}

Row is fields.Fields

pub view FlagTable(flags: List<ListedFlag>, query: Query, on.query: Query) {
  live systems = NameFilter(:system, flags.map(flag => flag.system))
  live rows = List.filled_by(flags.size, position => {
    ListedFlag { number, name, title, department, system, asked, status, reason, decided_by, .. } =
      flags[position]
    Row {
      position,
      number,
      name,
      title,
      department,
      system,
      system_key: @systems.keys[position],
      asked,
      status,
      reason,
      decided_by,
    }
  })

  live statuses = Status.all.map(it => FilterOption { value: it.name, label: status_label(it) })
  live columns = [
    column("name", "Employee", also_shows: ["title", "department"]),
    @systems.added_to(column("system", "System")),
    column("number", "Held by", searchable: false),
    column("asked", "Asked", filter: true),
    column("status", "Status", options: @statuses, cell_class: "card-top"),
    column("reason", "Reason", sortable: false, cell_class: "wrap", also_shows: ["decided_by"]),
  ]
  live table = data_table.table(
    @rows,
    row => "{row.number}",
    @columns,
    @systems.from_link(query),
    default_sort: "number",
    on.query: on.query(@systems.to_link(value)),
  )

  <DataTable table={@table} label="All flags" empty="There are no flags here.">
    view cell(row, field) {
      flag = flags.get(row.position) else return
      match field {
        "name" => <FlagLink flag={flag}/>
        "system_key" => "{flag.system}"
        "number" => <TwoLines detail={scope_label(flag.scope)}>
          {peer_count(flag.holders, flag.peers)}
        </TwoLines>
        "status" => <FlagStatus flag={flag}/>
        "reason" => if flag.decided_at is not none {
          <TwoLines detail={flag.decided_by}>{flag.reason}</TwoLines>
        }
        else => "{@table.cell_text(row, field)}"
      }
    }
  </DataTable>
}

view FlagLink(flag: ListedFlag) {
  <TwoLines detail="{flag.title}, {flag.department}">
    <a class="row-link" href="/reviews/{flag.review}/flags/{flag.number}">{flag.name}</a>
  </TwoLines>
}

view FlagStatus(flag: ListedFlag) {
  <TwoLines detail={flag.approved_through.map(day => Text("Through {locale.date(day)}")) else ""}>
    <StatusBadge status={flag.status}/>
  </TwoLines>
}
