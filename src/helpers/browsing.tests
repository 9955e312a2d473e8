// Using the page, and reading back what it shows.
import test_tabs { BrowserTab, css }

pub fn decide_in(tab: BrowserTab, choice: Str, reason: Str) {
  tab.click(choice)
  tab.type("Reason", reason)
  tab.click("Save decision")
}

// Returns how many flags each part of the progress bar stands for, from the left.
pub fn bar_parts(tab: BrowserTab) -> List<Text> {
  List.filled_by(tab.count(css(".meter > span")), position => {
    part = css(".meter > span:nth-child({position + 1})")
    style = tab.attribute(part, "style") else panic("it has no width")
    "{tab.attribute(part, "class") else "empty"} {style.replace("flex-grow:", "").replace(";", "").trim()}"
  })
}
