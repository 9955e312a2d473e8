// One employee's systems, with how many of their peers hold each.
import extra/data_table { column }
import ../../src/holdings { Holding }
import ./flag_parts { StatusBadge, peer_count, scope_label }

pub view HoldingTable(rows: List<Holding>) {
  live columns = [
    column("system", "System"),
    column("holders", "Held by"),
    column("scope", "Peer group", sortable: false),
    column("flag", "Last flag", has_data: false),
  ]
  live table = data_table.table(rows, holding => holding.system, @columns, default_sort: "holders")

  <data_table.Table table={@table} label="Systems" empty="They can't use any systems.">
    view cell(holding, field) { <HoldingCell holding={holding} field={field}/> }
  </data_table.Table>
  if @table.page_count > 1 { <data_table.Footer table={@table}/> }
}

view HoldingCell(holding: Holding, field: Str) {
  match field {
    "system" => <div class="row">
      if holding.is_held { {holding.system} } else { <del class="muted">{holding.system}</del> }
      if holding.is_unusual { <span class="badge warning">"Unusual"</span> }
    </div>
    "holders" => if holding.scope is not none { "{peer_count(holding.holders, holding.peers)}" }
    "scope" => if holding.scope is some(scope) { "{scope_label(scope)}" }
    else => if holding.last_flag is some(flag) {
      <div class="row">
        <StatusBadge status={flag.status}/>
        <a href="/reviews/{flag.review}/flags/{flag.number}">"Open the flag"</a>
      </div>
    }
  }
}
