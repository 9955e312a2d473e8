// Reads a spreadsheet of employees, saved as CSV.
import csv
import email { Email }
import unicode
import ../share/names { key_of }
import ./details { Details, Systems }
import ./records { Name }

// `manager` is an address, since a file doesn't know the employees' ids.
pub data Entry { line: Int, details: Details, manager: Email? }

pub data Roster { entries: List<Entry> = [], has_managers: Bool = false, problems: List<Text> = [] }

type BadCell { reason: Text }

const required_columns: List<Text> = ["name", "email", "department", "title", "systems"]

// This goes on past a bad row, so that they can all be corrected at once.
pub fn read(text: Str) -> Roster {
  read_rows(text) catch e { Roster { problems: ["Line {e.line}: {e.kind.message()}."] } }
}

fn read_rows(text: Str) -> Roster {
  var reader = open(text)
  missing = required_columns.filter(column => not reader.names.has(column))
  if not missing.is_empty() {
    return Roster { problems: missing.map(column => "There's no column called “{column}”.") }
  }

  commas_separate = not has_semicolon_in_systems(text)
  var roster = Roster { has_managers: reader.names.has("manager") }, addresses = Set<Text>()
  while reader.next() {
    if reader.row.all(it => it.is_blank()) { continue }
    entry = read_entry(reader, commas_separate) catch bad {
      roster.problems.push("Line {reader.line}: {bad.reason}.")
      continue
    }

    if addresses.add("{entry.details.email}") {
      roster.entries.push(entry)
    } else {
      roster.problems.push("Line {entry.line}: {entry.details.email} is listed twice.")
    }
  }

  if roster.entries.is_empty() and roster.problems.is_empty() {
    roster.problems.push("The file lists nobody.")
  }

  roster
}

fn open(text: Str) -> csv.Reader {
  var reader = csv.named_reader(text, csv.guess_separator(text.cut('\n').0))
  reader.rename_columns(key_of)
  reader
}

// This goes by the whole file, since a cell with just one system has no semicolon.
fn has_semicolon_in_systems(text: Str) -> Bool {
  var reader = open(text)
  while reader.next() {
    if cell(reader, "systems").has(';') { return true }
  }

  false
}

fn read_entry(reader: csv.Reader, commas_separate: Bool) -> Entry {
  manager = cell(reader, "manager")
  Entry {
    line: reader.line,
    details: Details {
      name: read_name(cell(reader, "name"), "the name"),
      email: read_address(cell(reader, "email")),
      department: read_name(cell(reader, "department"), "the department"),
      title: read_name(cell(reader, "title"), "the title"),
      systems: read_systems(cell(reader, "systems"), commas_separate),
    },
    manager: if manager.is_empty() { none } else { read_address(manager) },
  }
}

fn cell(reader: csv.Reader, column: Str) -> Text { unicode.trim(reader.get(column) else "") }

fn read_name(text: Str, what: Str) -> Name {
  Name.of(text) else fail BadCell { reason: "{what} needs between 1 and 100 characters" }
}

fn read_address(text: Str) -> Email {
  Email.read(text) else fail BadCell { reason: "“{text.first_bytes(100)}” isn't an email address" }
}

fn read_systems(text: Str, commas_separate: Bool) -> Systems {
  var systems = List<Name>()
  for part in unicode.split_where(
    text,
    c => c is ';' | '\n' | '\r' or (commas_separate and c == ','),
  ) {
    name = unicode.trim(part)
    if not name.is_empty() { systems.push(read_name(name, "each system")) }
  }

  Systems.of(systems) else fail BadCell { reason: "there are more than 200 systems" }
}
