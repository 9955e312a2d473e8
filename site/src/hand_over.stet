// The button and dialog with which an administrator asks someone else about a flag.
import calls
import text_search
import widgets/combobox { Option }
import widgets/dialog
import ../../src/flags { ListedFlag }
import ../../src/people
import ../../src/reviewers
import ./layout { person_label }

pub view HandOver(flag: ListedFlag) {
  var is_choosing = false
  live decision = calls.deciding_on(flag.asked)

  <button class="link" on.click={@is_choosing = true}>"Ask someone else"</button>
  if @is_choosing {
    <dialog.Dialog aria-label="Hand this flag over" on.close={@is_choosing = false}>
      <form
        on.submit={
          await Server.reviewers.hand_over(flag.review, flag.number, @decision.seen, form)
          @is_choosing = false
        }
      >
        <h2>"Hand this flag over"</h2>
        <ReviewerField/>
        <footer>
          <button type="button" on.click={@is_choosing = false}>"Cancel"</button>
          <button class="primary">"Hand over"</button>
        </footer>
      </form>
    </dialog.Dialog>
  }
}

view ReviewerField() {
  var typed = ""
  live everyone = Server.people.list()
  live matches = @everyone.map(accounts => {
    options = accounts
      .filter(it => not it.is_disabled)
      .map(it => Option { value: it.id, label: person_label(it.name, it.email) })
    options.filter(option => text_search.contains(option.label, @typed))
  })

  <div>
    <label>
      "New reviewer"
      <combobox.SearchableSelect
        name="account_id"
        aria-label="New reviewer"
        required
        options={@matches}
        on.search={@typed = value}
      />
    </label>
  </div>
}
