// The rows that the server saves. A form shows the message that follows each `where`.
import unicode

pub type Name = Text
  where not unicode.trim(it).is_empty() and it.char_count() <= 100,
    "Enter between 1 and 100 characters."

// Departments, titles and systems are the same if their keys are, so case doesn't split a group.
pub fn key_of(name: Str) -> Text { unicode.name_key(name) }

// Someone who can sign in. Every saved email address is in lower case.
pub data Account { name: Name, email: Text }

pub data Employee {
  name: Name,
  email: Text,
  // These are kept so that editing someone's address can't let them review their own access.
  former_emails: List<Text> = [],
  department: Name,
  title: Name,
  manager_id: Text? = none,
  systems: List<Name>,
  has_left: Bool = false,
}

pub fn Employee.answers_to(self, address: Str) -> Bool {
  @email == address or @former_emails.any(former => former == address)
}

pub fn Employee.holds(self, system: Str) -> Bool {
  @systems.any(held => key_of(held) == key_of(system))
}
