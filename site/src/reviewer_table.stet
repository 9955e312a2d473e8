// How far each reviewer has got, with a way for an administrator to chase them.
import calls
import email { Email }
import extra/data_table { DataTable, column }
import widgets/toasts
import ../../src/people
import ../../src/reviewers { Reviewer }
import ./layout { TwoLines }
import ./review_parts { Progress }

pub view ReviewerTable(review: Int, is_open: Bool, has_carried: Bool) {
  live rows = Server.reviewers.list(review)
  live columns = [
    column("name", "Reviewer", also_shows: ["email"]),
    column("progress", "Progress", has_data: false),
    column("carried", "Carried over"),
    column("waiting", "Undecided"),
    column("standing", "Follow up"),
  ].filter(it => has_carried or it.field != "carried")
  live table = data_table.table(@rows, reviewer => reviewer.id, @columns, default_sort: "-waiting")

  <DataTable table={@table} label="All reviewers" empty="Nobody was asked about anything.">
    view cell(reviewer, field) {
      match field {
        "name" => <TwoLines detail={reviewer.email}>{reviewer.name}</TwoLines>
        "progress" => <Progress
          flagged={reviewer.flagged}
          kept={reviewer.kept}
          withdrawn={reviewer.withdrawn}
          carried={reviewer.carried}
        />
        "carried" => "{reviewer.carried}"
        "waiting" => "{reviewer.waiting}"
        else => if is_open and reviewer.waiting > 0 { <FollowUp reviewer={reviewer}/> }
      }
    }
  </DataTable>
}

view FollowUp(reviewer: Reviewer) {
  fn invite() {
    address = Email.read(reviewer.email) else fail calls.invalid("That address can't be invited.")
    await Server.people.invite(reviewer.name, address, reviewer.role)
    toasts.show("{reviewer.name} has been invited.", kind: :success)
  }

  fn remind() {
    await Server.reviewers.remind(reviewer.email)
    toasts.show("{reviewer.name} has been reminded.", kind: :success)
  }

  match reviewer.standing {
    :no_account => <button
      class="small primary"
      aria-label="Invite {reviewer.name}"
      on.click={await invite()}
    >
      "Invite"
    </button>
    :invited => <button
      class="small"
      aria-label="Invite {reviewer.name} again"
      on.click={await invite()}
    >
      "Invite again"
    </button>
    :active => <button class="small" aria-label="Remind {reviewer.name}" on.click={await remind()}>
      "Remind"
    </button>
    :disabled => <span class="status danger">"Account disabled"</span>
    :left => <span class="status danger">"Has left, so hand their flags over"</span>
    :outdated => <span class="status danger">"Address out of date, so hand their flags over"</span>
    :team => <span class="muted">"Any security reviewer or administrator"</span>
  }
}
