const header = "name,email,department,title,systems\n"

test "columns are found by name, and cells are tidied" {
  file = "\u{feff} Email ;NAME;Title;Department;Systems;Desk\r\nAnn@Example.com; Ann ;Rep;Sales;\"Mail; Vault,Slack;\";4\r\n;;;;;\r\n"
  roster = read(file)
  expect roster.problems.is_empty() and roster.entries.size == 1 and not roster.has_managers
  ann = roster.entries[0].details
  expect ann.name == "Ann" and "{ann.email}" == "ann@example.com"
  expect ann.department == "Sales" and ann.title == "Rep"
  expect ann.systems == ["Mail", "Vault,Slack"]
}

test "a no-break space after a heading doesn't lose the managers" {
  roster = read("manager\u{a0},{header}mia@example.com,Ann,ann@example.com,Sales,Rep,")
  expect roster.has_managers and roster.entries[0].manager == Email.read("mia@example.com")
}

test "every bad row is reported, with its line" {
  rows = "Ann,ann@example.com,Sales,Rep,\nBo,bo,Sales,Rep,\nCy,cy@example.com,,Rep,\nAnnie,ANN@example.com,Sales,Rep,\n"
  expect read(header + rows).problems == [
    "Line 3: “bo” isn't an email address.",
    "Line 4: the department needs between 1 and 100 characters.",
    "Line 5: ann@example.com is listed twice.",
  ]
}

test "a row may have 200 systems, and no more" {
  row = "Ann,ann@example.com,Sales,Rep,"
    + List.filled_by(200, number => "System {number}").join(";")
  expect read(header + row).problems.is_empty()
  expect read(header + row + ";Vault").problems == ["Line 2: there are more than 200 systems."]
}

expect read(header).problems == ["The file lists nobody."]
expect read("name,email,department,title\n").problems == ["There's no column called “systems”."]
expect read(header + "Ann,ann@example.com\n").problems[0].starts_with("Line 2: ")

test "any text gives either entries or a problem" (text: Text) {
  roster = read(each("", header) + text)
  expect not roster.entries.is_empty() or not roster.problems.is_empty()
}

// ## Separating systems

// Writes a file with a row for each of these cells, and returns the systems that are read from it.
fn systems_read_from(cells: [Text], separator: csv.Separator) -> List<List<Text>> {
  var file = csv.Writer.for_programs(separator)
  file.write_row(required_columns)
  for number, systems in cells {
    file.write_row(["Ann", "ann{number}@example.com", "Sales; north", "Rep", systems])
  }

  read(file.take_text()).entries.map(entry => entry.details.systems.map(it => Text(it)))
}

table System | label: Text {
  mail       | "Mail"
  vault      | "Vault"
  payroll    | "Payroll, admin"
  wiki       | "Wiki,read,write"
}

type Rows = List<List<System>> where it.size <= 5 and it.all(systems => systems.size <= 5)

test "one semicolon between systems, in any row, keeps every name in the file whole" (rows: Rows) {
  var names = rows.map(systems => systems.map(it => it.label))
  between = each(";", " ; ", "\n", "\r\n", "\r")
  var cells = names.map(it => it.join(between))
  place = each(0, rows.size / 2, rows.size)
  names.insert(place, ["Mail", "Vault"])
  cells.insert(place, "Mail;Vault")
  expect systems_read_from(cells, each(',', ';', '\t')) == names
}

test "commas separate systems if a file's semicolons are all outside that column" (rows: Rows) {
  names = rows.map(systems => systems.map(it => it.label).filter(it => not it.has(',')))
  between = each(",", ", ", "\n", ",\r\n", "\r")
  expect systems_read_from(names.map(it => it.join(between)), each(',', ';', '\t')) == names
}

expect systems_read_from(["Mail, Vault"], each(',', ';')) == [["Mail", "Vault"]]
