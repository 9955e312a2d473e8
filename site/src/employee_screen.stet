// One employee, and the systems that they can use.
import widgets/dialog
import ../../src/employees { Profile }
import ../../src/holdings
import ./holding_table { HoldingTable }
import ./shell { Shell }

view EmployeeScreen(id: Text) at "/employees/{id}" in Shell {
  live profile = await Server.employees.one(id)
  live held = await Server.holdings.list(id)
  live details = @profile.details

  <title>{@details.name}</title>
  <main class="flow">
    <header>
      <hgroup>
        <h1>{@details.name}</h1>
        <p>
          "{@details.title}, {@details.department} · {@details.email}"
          if @profile.manager is some(manager) { " · Reports to {manager}" }
        </p>
      </hgroup>
      <LeaveButton id={id} profile={@profile}/>
      <a class="button" href="/employees/{id}/edit">"Edit"</a>
    </header>
    if @profile.has_left {
      <p class="alert">
        "{@details.name} has left, so isn't reviewed or counted as anyone's peer."
      </p>
    }
    <HoldingTable rows={@held}/>
  </main>
}

view LeaveButton(id: Text, profile: Profile) {
  if profile.has_left {
    <button class="ghost" on.click={await Server.employees.set_left(id, false)}>
      "Mark as returned"
    </button>
  } else {
    <button
      class="ghost"
      on.click={
        detail = "Later reviews will leave them out, and their account here will be disabled."
        if await dialog.confirm(
          "Has {profile.details.name} left?",
          detail: detail,
          accept: "They've left",
        ) {
          await Server.employees.set_left(id, true)
        }
      }
    >
      "Mark as left"
    </button>
  }
}
