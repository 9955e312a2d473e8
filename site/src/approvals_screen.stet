// The approvals that are in force or were ended by hand, for security reviewers and administrators.
import fields
import locale
import extra/data_table { DataTable, column }
import widgets/dialog
import widgets/toasts
import ../../src/approvals { ListedApproval }
import ./flag_parts { account_label }
import ./layout { TwoLines }
import ./name_filter { NameFilter }
import ./shell { Shell }

data Row { approval: ListedApproval, system_key: Text }

Row is fields.Fields

view ApprovalsScreen() at "/approvals" in Shell {
  live listed = await Server.approvals.list()
  live systems = NameFilter(@listed.map(approval => approval.system))
  live rows = @listed.map(approval => Row { approval, system_key: @systems.key(approval.system) })
  var chosen: ListedApproval? = none
  live columns = [
    column("approval.name", "Employee", also_shows: ["approval.title", "approval.department"]),
    @systems.column("system_key", "System", "approval.system"),
    column("approval.through", "Through"),
    column("approval.reason", "Reason", sortable: false, cell_class: "wrap", also_shows: [
      "approval.decided_by", "approval.decided_by_email",
    ]),
    column("approval.ending_reason", "Ended", sortable: false, cell_class: "wrap", also_shows: [
      "approval.ended_by", "approval.ended_by_email",
    ]),
  ]
  live table =
    data_table.table(@rows, row => "{row.approval.review}/{row.approval.number}", @columns)

  <title>"Approvals"</title>
  <main class="flow">
    <header>
      <hgroup>
        <h1>"Approvals"</h1>
        <p>
          "A review doesn't ask about these permissions until after their dates, which are in UTC. An approval ends early if the employee leaves, changes job or loses the system."
        </p>
      </hgroup>
    </header>
    <DataTable table={@table} label="All approvals" empty="No approval is in force.">
      view cell(row, field) {
        <ApprovalCell approval={row.approval} field={field} on.end={@chosen = row.approval}/>
      }
    </DataTable>
    if @chosen is some(approval) {
      <EndDialog approval={approval} on.close={@chosen = none}/>
    }
  </main>
}

view ApprovalCell(approval: ListedApproval, field: Str, on.end) {
  match field {
    "approval.name" => <TwoLines detail="{approval.title}, {approval.department}">
      <a href="/reviews/{approval.review}/flags/{approval.number}">{approval.name}</a>
    </TwoLines>
    "system_key" => "{approval.system}"
    "approval.through" => "{locale.date(approval.through)}"
    "approval.reason" => <TwoLines
      detail={account_label(approval.decided_by, approval.decided_by_email)}
    >
      {approval.reason}
    </TwoLines>
    else => if approval.ended_at is some(moment) {
      <TwoLines detail="{account_label(approval.ended_by, approval.ended_by_email)}, {locale.date_time(moment)}">
        <span class="badge danger">"Ended"</span>" {approval.ending_reason}"
      </TwoLines>
    } else if approval.is_own {
      <span class="muted">"Your own access"</span>
    } else {
      <button
        class="small"
        aria-label="End the approval of {approval.system} for {approval.name}"
        on.click={on.end()}
      >
        "End now"
      </button>
    }
  }
}

view EndDialog(approval: ListedApproval, on.close) {
  <dialog.Dialog aria-label="End this approval" on.close={on.close()}>
    <form
      key="{approval.review}/{approval.number}"
      on.submit={
        await Server.approvals.end(approval.review, approval.number, form)
        toasts.show("The approval has been ended.", kind: :success)
        await on.close()
      }
    >
      <h2>"End the approval of {approval.system} for {approval.name}?"</h2>
      <p class="muted">
        "They keep the access, and it's asked about again. If the open review has carried it over, that flag starts waiting. This can't be undone."
      </p>
      <div><label>"Reason" <textarea name="reason" rows="2"></textarea></label></div>
      <footer>
        <button type="button" on.click={on.close()}>"Cancel"</button>
        <button class="danger">"End the approval"</button>
      </footer>
    </form>
  </dialog.Dialog>
}
