// A table's filter by system, department or job title, which has one choice for each name however
// it's spelled. A DataTable compares by text, so each row is given its name's key, in a field of
// its own, to filter and sort by. NameTable does all of that for a screen.
import locale
import extra/data_table { Column, FilterOption, Query, Sort }
import ../../share/names { key_of }

// A row has its own spelling in the field that's named after the kind.
pub table Kind | key_field: Str {
  system       | "system_key"
  department   | "department_key"
  title        | "title_key"
}

// `keys` has each row's key, in the rows' order.
pub type NameFilter {
  pub readonly kind: Kind,
  pub readonly keys: List<Text>,
  choices: List<FilterOption>,
}

// `spellings` has one for each row.
pub fn NameFilter.new(kind: Kind, spellings: [Text]) -> NameFilter {
  // A key is slow to work out, and most rows share a few spellings.
  var known = Map<Text, Text>(), offered = Set<Text>(), choices = List<FilterOption>()
  keys = spellings.map(spelling => {
    if known.get(spelling) is some(key) { return key }
    key = filter_key(spelling)
    known[spelling] = key
    if offered.add(key) { choices.push(FilterOption { value: key, label: spelling }) }
    key
  })

  locale.sort_by(edit choices, choice => choice.label)
  NameFilter { kind, keys, choices }
}

// A name may be all invisible, and a table can't filter by an empty text.
fn filter_key(spelling: Str) -> Text {
  key = key_of(spelling)
  if key.is_empty() { "\u{200b}" } else { key }
}

// Puts the filter on the name's column. The search reads only the row's own spelling, since it
// would go through the choices for each key.
pub fn NameFilter.added_to(self, column: Column) -> Column {
  Column {
    ..column,
    field: @kind.key_field,
    filter: true,
    options: @choices,
    searchable: false,
    also_shows: [column.field] + column.also_shows,
  }
}

// ## Links
// A link says "system" where the table says "system_key".

// A link's filter may also have a spelling in place of a key.
pub fn NameFilter.from_link(self, query: Query) -> Query {
  field = @kind.key_field
  var keyed = renamed(query, @kind.name, field)
  for value in query.filter_values(@kind.name) {
    keyed = keyed.with_filter(field, value, false).with_filter(field, filter_key(value), true)
  }

  Query { ..query, filter: keyed.filter, sort: keyed.sort }
}

pub fn NameFilter.to_link(self, query: Query) -> Query {
  renamed(query, @kind.key_field, @kind.name)
}

fn renamed(query: Query, was: Str, now: Str) -> Query {
  choices = query.filter.split(',').list().map(choice => {
    choice.strip_prefix("{was}:").map(value => Text("{now}:{value}")) else Text(choice)
  })

  sorts = data_table.read_sorts(query.sort).map(sort => {
    if sort.field == was { Sort { ..sort, field: now } } else { sort }
  })

  Query { ..query, filter: choices.join(","), sort: sorts.map(it => it.text()).join(",") }
}
