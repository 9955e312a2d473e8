// Using the page, and reading back what it shows.
import csv
import test_tabs { BrowserTab, css }

// Fills in a flag's form and saves it. The button has another label once any flags are ticked.
pub fn decide_in(
  tab: BrowserTab,
  choice: Str,
  reason: Str,
  through: Str? = none,
  button: Str = "Save decision",
) {
  tab.click(choice)
  tab.type("Reason", reason)
  if through is some(last_day) { tab.type("Don't ask again through", last_day) }
  tab.click(button)
}

// Returns the name on each row of the table.
pub fn names(tab: BrowserTab) -> List<Text> { tab.texts(css("tbody a")) }

// Returns the table's cells in one column, counting from 1.
pub fn cells(tab: BrowserTab, column: Int) -> List<Text> {
  tab.texts(css("tbody td:nth-child({column})"))
}

// Returns how many flags each part of the progress bar stands for, from the left.
pub fn bar_parts(tab: BrowserTab) -> List<Text> {
  List.filled_by(tab.count(css(".meter > span")), position => {
    part = css(".meter > span:nth-child({position + 1})")
    style = tab.attribute(part, "style") else panic("it has no width")
    "{tab.attribute(part, "class") else "empty"} {style.replace("flex-grow:", "").replace(";", "").trim()}"
  })
}

// A review's download. `rows` has one for each flag.
pub data Sheet { headings: List<Text>, rows: List<List<Text>> }

// Downloads the review whose page is open.
pub fn download(tab: BrowserTab) -> Sheet {
  tab.click("Download CSV")
  lines = csv.rows(tab.downloads().last()?.text() else panic("nothing was downloaded"), ',')
  expect lines.all(line => line.size == lines[0].size)
  Sheet { headings: lines[0], rows: lines[1..] }
}

// Returns each row's cells under these headings.
pub fn Sheet.under(self, wanted: [Str]) -> List<List<Text>> {
  places = wanted.map(heading => @headings.find(heading) else panic("there's no such column"))
  @rows.map(row => places.map(place => row[place]))
}

pub fn Sheet.column(self, heading: Str) -> List<Text> { @under([heading]).flatten() }
