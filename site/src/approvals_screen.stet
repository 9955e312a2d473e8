// The approvals that are in force, for security reviewers and administrators.
import locale
import extra/data_table { DataTable, column }
import ../../src/approvals { ListedApproval }
import ./flag_parts { account_label }
import ./layout { TwoLines }
import ./shell { Shell }

view ApprovalsScreen() at "/approvals" in Shell {
  live rows = await Server.approvals.list()
  live columns = [
    column("name", "Employee", also_shows: ["title", "department"]),
    column("system", "System", filter: true),
    column("through", "Through"),
    column(
      "reason",
      "Reason",
      sortable: false,
      cell_class: "wrap",
      also_shows: ["decided_by", "decided_by_email"],
    ),
  ]
  live table = data_table.table(@rows, approval => "{approval.review}/{approval.number}", @columns)

  <title>"Approvals"</title>
  <main class="flow">
    <header>
      <hgroup>
        <h1>"Approvals"</h1>
        <p>
          "A review doesn't ask about these permissions until after their dates, which are in UTC. An approval ends early if the employee leaves, changes job or loses the system."
        </p>
      </hgroup>
    </header>
    <DataTable table={@table} label="All approvals" empty="No approval is in force.">
      view cell(approval, field) { <ApprovalCell approval={approval} field={field}/> }
    </DataTable>
  </main>
}

view ApprovalCell(approval: ListedApproval, field: Str) {
  match field {
    "name" => <TwoLines detail="{approval.title}, {approval.department}">
      <a href="/reviews/{approval.review}/flags/{approval.number}">{approval.name}</a>
    </TwoLines>
    "system" => "{approval.system}"
    "through" => "{locale.date(approval.through)}"
    else => <TwoLines detail={account_label(approval.decided_by, approval.decided_by_email)}>
      {approval.reason}
    </TwoLines>
  }
}
