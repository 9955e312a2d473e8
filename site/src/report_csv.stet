// A review as a spreadsheet, for an auditor.
import csv
import ../../src/flags { ListedFlag }
import ./flag_parts { scope_label, status_label }

pub fn text_of(rows: [ListedFlag]) -> Text {
  var sheet = csv.Writer.for_people(',')
  sheet.write_row([
    "Flag", "Employee", "Department", "Title", "System", "Peer group", "Peers", "Holders", "Asked",
    "Status", "Decided by", "Decider's address", "Decided at", "Reason", "Approved through",
    "Carried from", "Employee's address",
  ])

  for flag in rows {
    sheet.write_row([
      "{flag.number}",
      flag.name,
      flag.department,
      flag.title,
      flag.system,
      scope_label(flag.scope),
      "{flag.peers}",
      "{flag.holders}",
      flag.asked,
      status_label(flag.status),
      flag.decided_by,
      flag.decided_by_email,
      if flag.decided_at is some(moment) { "{moment}" } else { "" },
      flag.reason,
      if flag.approved_through is some(last_day) { "{last_day}" } else { "" },
      flag.carried_from else "",
      flag.email,
    ])
  }

  "\u{feff}{sheet.take_text()}"  // Excel needs this mark to read accents.
}
