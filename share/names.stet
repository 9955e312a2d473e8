// How names are compared. The server groups people by this, and the page's filters group rows.
import unicode

// Departments, titles and systems are the same if their keys are, so a group isn't split by case,
// spacing or invisible characters.
pub fn key_of(name: Str) -> Text {
  visible = unicode.split_where(name, unicode.is_default_ignorable).join("")
  with_one_i(unicode.name_key(unicode.words(visible).join(" ")))
}

// Turkish pairs I with ı and İ with i, so all four count as i. In a key, İ is an i and a dot.
fn with_one_i(take key: Text) -> Text {
  if key.contains("\u{307}") { return without_dots_on_i(unicode.nfd(key.replace("ı", "i"))) }
  if key.contains("ı") { unicode.nfc(key.replace("ı", "i")) } else { key }
}

fn without_dots_on_i(decomposed: Str) -> Text {
  var kept = "", is_on_i = false
  for c in decomposed.chars {
    if unicode.mark_category(c) is none { is_on_i = c == 'i' }
    if not (is_on_i and c == '\u{307}') { kept.push_char(c) }
  }

  unicode.nfc(kept)
}

expect key_of("Sales Force") != key_of("Salesforce") and key_of("Résumés") != key_of("Resumes")
