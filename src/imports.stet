// Brings the directory into line with a spreadsheet, matching people by their email address.
import calls { Seen }
import fields
import xxh
import server/backend { Staff, Tx }
import ../share/names { key_of }
import ./details { Details }
import ./employees
import ./records { Employee, Name }
import ./roster { Entry, Roster }
import ./state { State }

pub type ChangeKind = left | changed | added
pub data Change { key email: Text, name: Text, kind: ChangeKind, summary: Text }
pub Change is fields.Fields

// A file that has any problems changes nothing. `digest` stands for the changes, which can be many
// times the size of the file, and so too large to send back.
pub data Preview {
  changes: List<Change> = [],
  digest: Text = "",
  unchanged: Int = 0,
  problems: List<Text> = [],
}

// `is_everyone` says that anyone who isn't in the file has left the company.
export query preview(admin: Staff, db: State, text: Text, is_everyone: Bool) -> Preview {
  plan(db.directory(admin), roster.read(text), is_everyone)
}

// This makes just the changes that the administrator was shown, or none. `seen` is their digest.
export mutation apply(
  admin: Staff,
  edit db: State,
  edit tx: Tx,
  text: Text,
  is_everyone: Bool,
  seen: Seen<Text>,
) {
  (directory, file) = (db.directory(admin), roster.read(text))
  planned = plan(directory, file, is_everyone)
  if planned.problems.first() is some(problem) { fail calls.invalid(problem) }
  seen.check_unchanged(
    planned.digest,
    message: "The directory has changed. Check the preview again.",
  )

  // Everyone needs an id first, since a manager may come later in the file than their reports.
  var ids = ids_by_email(directory)
  for change in planned.changes {
    if change.kind is :added { ids[change.email] = tx.new_id() }
  }

  for entry in file.entries {
    invariant db.keeps_address_rules(old db) and db.keeps_ending_rules(old db)

    id = ids.get("{entry.details.email}") else panic("everyone has been given an id")
    db.put_employee(admin, id, imported_row(entry, directory.get(id), ids, file.has_managers))
  }

  for change in planned.changes {
    invariant db.keeps_address_rules(old db) and db.keeps_ending_rules(old db)

    if change.kind is :left and ids.get(change.email) is some(id) {
      employees.mark_as_left(admin, edit db, edit tx, id)
    }
  }
}

fn imported_row(
  entry: Entry,
  saved: Employee?,
  ids: Map<Text, Text>,
  has_managers: Bool,
) -> Employee {
  listed_manager =
    entry.manager.map(it => Text(ids.get("{it}") else panic("each manager has been checked")))
  Employee {
    ..entry.details.to_row(saved),
    manager_id: if has_managers { listed_manager } else { saved?.manager_id },
    has_left: false,
  }
}

fn ids_by_email(directory: Map<Text, Employee>) -> Map<Text, Text> {
  var ids = Map<Text, Text>()
  for id, employee in directory { ids[employee.email] = id }
  ids
}

fn plan(directory: Map<Text, Employee>, file: Roster, is_everyone: Bool) -> Preview {
  if not file.problems.is_empty() { return Preview { problems: file.problems } }

  ids = ids_by_email(directory)
  listed = Set.of(file.entries.map(entry => Text("{entry.details.email}")))
  problems = file.entries.filter_map(entry => manager_problem(entry, listed, ids))
    + outdated_addresses(directory, file, ids)
  if not problems.is_empty() { return Preview { problems } }

  var changes = file.entries.filter_map(entry => {
    id = ids.get("{entry.details.email}") else return addition(entry.details)
    alteration(directory, id, entry, file.has_managers)
  })

  unchanged = file.entries.size - changes.size
  if is_everyone { changes.append(departures(directory, listed)) }
  Preview { digest: digest_of(changes), changes, unchanged }
}

fn digest_of(changes: [Change]) -> Text {
  var hash = xxh.Xxh64.new()
  for change in changes {
    Change { email, name, kind, summary } = change
    hash.add("{email} {kind.name} {name.size} {summary.size} {name}{summary}")
  }

  "{hash.digest()}"
}

fn manager_problem(entry: Entry, listed: Set<Text>, ids: Map<Text, Text>) -> Text? {
  manager = try entry.manager
  if manager == entry.details.email { return "Line {entry.line}: nobody can be their own manager." }
  if listed.has("{manager}") or ids.has("{manager}") { return none }
  "Line {entry.line}: the manager {manager} isn't in the file or the directory."
}

// An older file would otherwise list someone twice, and so make them their own peer.
fn outdated_addresses(
  directory: Map<Text, Employee>,
  file: Roster,
  ids: Map<Text, Text>,
) -> List<Text> {
  var replacements = Map<Text, Text>()
  for _, employee in directory {
    for former in employee.former_emails {
      if not ids.has(former) { replacements[former] = employee.email }
    }
  }

  file.entries.filter_map(entry => replacements.get("{entry.details.email}").map(current => {
    "Line {entry.line}: that address has been changed to {current}. If this is someone new, add them by hand first."
  }))
}

fn addition(entered: Details) -> Change? {
  row = entered.to_row(none)
  summary = "{row.title}, {row.department} · {row.systems.size.with_noun("system", "systems")}"
  Change { email: row.email, name: row.name, kind: :added, summary }
}

fn alteration(
  directory: Map<Text, Employee>,
  id: Str,
  entry: Entry,
  has_managers: Bool,
) -> Change? {
  saved = directory.get(id) else panic("the id came from the directory")
  var differences = differences_from(saved, entry.details.to_row(saved))
  if has_managers and manager_change(directory, saved, entry) is some(change) {
    differences.push(change)
  }

  if differences.is_empty() { return none }
  summary = differences.join(" · ")
  Change { email: saved.email, name: entry.details.name, kind: :changed, summary }
}

fn departures(directory: Map<Text, Employee>, listed: Set<Text>) -> List<Change> {
  directory.values().filter(it => not it.has_left and not listed.has(it.email)).map(it => {
    Change { email: it.email, name: it.name, kind: :left, summary: "Not in the file" }
  })
}

fn differences_from(was: Employee, now: Employee) -> List<Text> {
  var differences = List<Text>()
  if was.has_left { differences.push("Has returned") }
  if was.name != now.name { differences.push("{was.name} → {now.name}") }
  if was.department != now.department { differences.push("{was.department} → {now.department}") }
  if was.title != now.title { differences.push("{was.title} → {now.title}") }
  differences.append(missing_from(was, now.systems).map(it => "Gains {it}"))
  differences.append(missing_from(now, was.systems).map(it => "Loses {it}"))
  differences
}

// Calling `holds` for each system would be too slow for a large file.
fn missing_from(employee: Employee, systems: [Name]) -> List<Name> {
  held = Set.of(employee.system_keys())
  systems.filter(system => not held.has(key_of(system)))
}

fn manager_change(directory: Map<Text, Employee>, saved: Employee, entry: Entry) -> Text? {
  current = directory.get(saved.manager_id else "")?.email
  match entry.manager {
    some(manager) if current != "{manager}" => "Now reports to {manager}"
    none if current is not none => "Now has no manager"
    else => none
  }
}
