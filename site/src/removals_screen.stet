// The withdrawn permissions, for whoever switches them off.
import locale
import extra/data_table { column }
import widgets/dialog
import ../../src/removals { Removal }
import ./layout { TwoLines, person_label }
import ./name_filter { NameFilter }
import ./name_table { NameTable }
import ./shell { Shell }

view RemovalsScreen() at "/removals" in Shell {
  live listed = await Server.removals.list()
  live systems = NameFilter(:system, @listed.map(removal => removal.system))
  live to_do = @listed.count(removal => removal.removed_at is none and removal.kept_in is none)
  live columns = [
    column("name", "Employee", also_shows: ["email"]),
    column("system", "System"),
    column("withdrawn_at", "Withdrawn"),
    column("removed_at", "Removed"),
  ]

  <title>"Removals"</title>
  <main class="flow">
    <header>
      <hgroup>
        <div class="row">
          <h1>"Removals"</h1>
          if @to_do > 0 { <span class="badge warning">"{@to_do} to do"</span> }
        </div>
        <p>
          "Switch each withdrawn permission off in its own system, and then confirm that here. Leave on any that has been kept since."
        </p>
      </hgroup>
    </header>
    <NameTable
      rows={@listed}
      id_of={removal => "{removal.review}/{removal.number}"}
      columns={@columns}
      by_name={[@systems]}
      label="Withdrawn permissions"
      empty="Nothing has been withdrawn."
    >
      view cell(removal, field) { <RemovalCell removal={removal} field={field}/> }
    </NameTable>
  </main>
}

view RemovalCell(removal: Removal, field: Str) {
  match field {
    "name" => <TwoLines detail={removal.email}>
      <a href="/reviews/{removal.review}/flags/{removal.number}">{removal.name}</a>
    </TwoLines>
    "system" => "{removal.system}"
    "withdrawn_at" => <TwoLines
      detail={person_label(removal.withdrawn_by, removal.withdrawn_by_email)}
    >
      {locale.moment_date(removal.withdrawn_at)}
    </TwoLines>
    else => if removal.removed_at is some(moment) {
      <TwoLines detail={person_label(removal.removed_by, removal.removed_by_email)}>
        <span class="status success">{locale.moment_date(moment)}</span>
      </TwoLines>
    } else if removal.kept_in is some(review) {
      <span class="muted">"Kept since, in {review}"</span>
    } else {
      <ConfirmButton removal={removal}/>
    }
  }
}

view ConfirmButton(removal: Removal) {
  <button
    class="small"
    aria-label="Confirm removal of {removal.system} from {removal.name}"
    on.click={
      if await dialog.confirm(
        "Is {removal.system} switched off for {removal.name}?",
        accept: "It's removed",
      ) {
        await Server.removals.confirm(removal.review, removal.number)
      }
    }
  >
    "Confirm removal"
  </button>
}
