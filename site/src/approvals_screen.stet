// The approvals that are in force or were ended by hand, for security reviewers and administrators.
import locale
import extra/data_table { column }
import widgets/dialog
import widgets/toasts
import ../../src/approvals { ListedApproval }
import ./layout { TwoLines, person_label }
import ./name_filter { NameFilter }
import ./name_table { NameTable }
import ./shell { Shell }

view ApprovalsScreen() at "/approvals" in Shell {
  live listed = await Server.approvals.list()
  live systems = NameFilter(:system, @listed.map(approval => approval.system))
  var chosen: ListedApproval? = none
  live columns = [
    column("name", "Employee", also_shows: ["title", "department"]),
    column("system", "System"),
    column("through", "Through"),
    column("reason", "Reason", sortable: false, cell_class: "wrap", also_shows: [
      "decided_by", "decided_by_email",
    ]),
    column("ending_reason", "Ended", sortable: false, cell_class: "wrap", also_shows: [
      "ended_by", "ended_by_email",
    ]),
  ]

  <title>"Approvals"</title>
  <main class="flow">
    <header>
      <hgroup>
        <h1>"Approvals"</h1>
        <p>
          "A review doesn't ask about these permissions until after their dates, which are in UTC. An approval ends early if the employee leaves, changes job or loses the system."
        </p>
      </hgroup>
    </header>
    <NameTable
      rows={@listed}
      id_of={approval => "{approval.review}/{approval.number}"}
      columns={@columns}
      by_name={[@systems]}
      label="All approvals"
      empty="No approval is in force."
    >
      view cell(approval, field) {
        <ApprovalCell approval={approval} field={field} on.end={@chosen = approval}/>
      }
    </NameTable>
    if @chosen is some(approval) {
      <EndDialog approval={approval} on.close={@chosen = none}/>
    }
  </main>
}

view ApprovalCell(approval: ListedApproval, field: Str, on.end) {
  match field {
    "name" => <TwoLines detail="{approval.title}, {approval.department}">
      <a href="/reviews/{approval.review}/flags/{approval.number}">{approval.name}</a>
    </TwoLines>
    "system" => "{approval.system}"
    "through" => "{locale.date(approval.through)}"
    "reason" => <TwoLines detail={person_label(approval.decided_by, approval.decided_by_email)}>
      {approval.reason}
    </TwoLines>
    else => if approval.ended_at is some(moment) {
      <TwoLines detail="{person_label(approval.ended_by, approval.ended_by_email)}, {locale.date_time(moment)}">
        <span class="badge danger">"Ended"</span>" {approval.ending_reason}"
      </TwoLines>
    } else if approval.is_own {
      <span class="muted">"Your own access"</span>
    } else {
      <button
        class="small"
        aria-label="End the approval of {approval.system} for {approval.name}"
        on.click={on.end()}
      >
        "End now"
      </button>
    }
  }
}

view EndDialog(approval: ListedApproval, on.close) {
  <dialog.Dialog aria-label="End this approval" on.close={on.close()}>
    <form
      key="{approval.review}/{approval.number}"
      on.submit={
        await Server.approvals.end(approval.review, approval.number, form)
        toasts.show("The approval has been ended.", kind: :success)
        await on.close()
      }
    >
      <h2>"End the approval of {approval.system} for {approval.name}?"</h2>
      <p class="muted">
        "They keep the access, and it's asked about again. If the open review has carried it over, that flag starts waiting. This can't be undone."
      </p>
      <div><label>"Reason" <textarea name="reason" rows="2"></textarea></label></div>
      <footer>
        <button type="button" on.click={on.close()}>"Cancel"</button>
        <button class="danger">"End the approval"</button>
      </footer>
    </form>
  </dialog.Dialog>
}
