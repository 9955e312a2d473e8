// The rows that the server saves. A form shows the message that follows each `where`.

pub type Name = Text
  where not it.is_blank() and it.char_count() <= 100, "Enter between 1 and 100 characters."

// Someone who can sign in. Every saved email address is in lower case.
pub data Account { name: Name, email: Text }

pub data Employee { name: Name, email: Text, department: Name, title: Name, systems: List<Name> }
