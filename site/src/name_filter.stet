// A table's filter by system, department or job title, which has one choice for each name however
// it's spelled. A table compares by text, so its rows are given the name's key to filter by.
import locale
import extra/data_table { Column, FilterOption, Query }
import ../../share/names { key_of }

// A name may be all invisible, and a table can't filter by an empty text.
fn filter_key(spelling: Str) -> Text {
  key = key_of(spelling)
  if key.is_empty() { "\u{200b}" } else { key }
}

// `keys` has each spelling's key, since those are slow to work out and most rows share a few.
pub type NameFilter { keys: Map<Text, Text>, choices: List<FilterOption> }

pub fn NameFilter.new(spellings: [Text]) -> NameFilter {
  var keys = Map<Text, Text>(), offered = Set<Text>(), choices = List<FilterOption>()
  for spelling in spellings {
    if keys.has(spelling) { continue }
    key = filter_key(spelling)
    keys[spelling] = key
    if offered.add(key) { choices.push(FilterOption { value: key, label: spelling }) }
  }

  locale.sort_by(edit choices, choice => choice.label)
  NameFilter { keys, choices }
}

pub fn NameFilter.key(self, spelling: Str) -> Text { @keys.get(spelling) else filter_key(spelling) }

// `field` has the row's key, and `spelled` has its own spelling. The search reads only that, since
// it would go through the choices for each key.
pub fn NameFilter.column(self, field: Str, label: Str, spelled: Str) -> Column {
  data_table.column(field, label, options: @choices, searchable: false, also_shows: [spelled])
}

// A link may have a spelling in place of a key.
pub fn with_keys(query: Query, field: Str) -> Query {
  var keyed = copy query
  for value in query.filter_values(field) {
    keyed = keyed.with_filter(field, value, false).with_filter(field, filter_key(value), true)
  }

  Query { ..query, filter: keyed.filter }
}
