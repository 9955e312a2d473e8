// Which email addresses are one person's, for the rule that nobody reviews their own access. In
// every other way, addresses that are spelled differently are different.

pub fn are_one_persons(a: Str, b: Str) -> Bool { without_tag(a) == without_tag(b) }

// Returns the name and the domain. A tag runs from the first + up to the @.
fn without_tag(address: Str) -> (Str, Str?) {
  (local_part, domain) = address.cut('@')
  (local_part.cut('+').0, domain)
}

// The rules and the code both rely on `without_tag`, so they'd agree on a mistake in it.
pub proof fn only_the_tag_is_ignored(address: Str, name: Str, tag: Str, domain: Str) {
  require not name.has('+') and not name.has('@') and not tag.has('@')
  require address == "{name}@{domain}" or address == "{name}+{tag}@{domain}"
  claim without_tag(address) == (name, some(domain))
}

expect are_one_persons("ann+@example.com", "ann+a+b@example.com")
expect not are_one_persons("ann+a@example.com", each("ann+a@example.org", "a.nn+a@example.com"))
