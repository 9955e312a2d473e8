// The rows that the server saves. A form shows the message that follows each `where`.
import time
import unicode
import ../share/comparison { Comparison, Policy }
import ../share/names { key_of }
import ../share/reasons
import ./addresses { are_one_persons }
import ./scan_spec { folded }

pub type Name = Text
  where not unicode.trim(it).is_empty() and it.char_count() <= 100,
    "Enter between 1 and 100 characters."

// Someone who can sign in. Every saved email address is in lower case.
pub data Account { name: Name, email: Text }

pub data Employee {
  name: Name,
  email: Text,
  // These are kept so that editing someone's address can't let them review their own access.
  former_emails: List<Text> = [],
  department: Name,
  title: Name,
  manager_id: Text? = none,
  systems: List<Name>,
  has_left: Bool = false,
}

pub fn Employee.answers_to(self, address: Str) -> Bool {
  // The rules and the code both call this, so they'd agree on a mistake in it.
  claim result == (@email == address or any former in @former_emails { former == address })

  @email == address or @former_emails.any(former => former == address)
}

// Whether they have or have had the address, with any tag or none.
pub fn Employee.owns(self, address: Str) -> Bool {
  claim result == any known in @former_emails + [@email] { are_one_persons(known, address) }

  are_one_persons(@email, address) or @former_emails.any(former => are_one_persons(former, address))
}

// Returns every other address that they have or have had.
pub fn Employee.emails_except(self, address: Str) -> List<Text> {
  claim @email == address or result.has(@email)
  claim every former in @former_emails { former == address or result.has(former) }
  claim every known in result { known != address and @answers_to(known) }

  (@former_emails + [@email]).filter(known => known != address)
}

// Returns the key of each of their systems, in order.
pub fn Employee.system_keys(self) -> List<Text> {
  claim scan_spec.are_keys_of(result, self)
  claim every system: Text { result.has(system) == scan_spec.has_system(self, system) }

  @systems.map(system => key_of(system))
}

pub fn Employee.holds(self, system: Str) -> Bool {
  claim result == scan_spec.has_system(self, folded(system))

  @systems.any(held => key_of(held) == key_of(system))
}

// Takes away that system, however it's spelled, and nothing else.
pub fn Employee.without(self, system: Str) -> Employee {
  claim result.is_without(self, folded(system))

  Employee { ..self, systems: @systems.filter(held => key_of(held) != key_of(system)) }
}

// This is `was` without that system, which is folded.
pub spec fn Employee.is_without(self, was: Employee, system: Text) -> Bool {
  self == Employee { ..was, systems: @systems }
    and @systems == was.systems.filter(held => folded(held) != system)
}

// Who did something, and when.
pub data Stamp { user_id: Text, at: Moment }

pub data Review {
  name: Name,
  due: time.Date,
  policy: Policy,
  headcount: Int,
  permission_count: Int,
  started: Stamp,
  closed: Stamp? = none,
  asks_everything: Bool = false,  // If so, it carries nothing over.
}

// An unusual permission, as things stood when its review started.
pub data Finding {
  employee_id: Text,
  name: Text,
  department: Text,
  title: Text,
  system: Text,
  comparison: Comparison,
}

// `asked` is an email address, so that a manager can be asked before they have an account. If it's
// none, the flag is left to the security team. `asked_id` is the employee whose address that was,
// if any, so that the flag doesn't pass to whoever has the address next.
pub data Flag { finding: Finding, asked: Text?, asked_id: Text? = none }

// A review's number, and the flag's number in it. Both count from 1, and flag 1 is the rarest.
pub type FlagKey = (Int, Int)

pub const max_flags = 200_000  // in one review

pub const max_alike = 100  // that one answer can cover, besides the flag that's open

pub type Verdict = keep | withdraw

pub type Reason = Text
  where not unicode.trim(it).is_empty() and it.char_count() <= 1_000,
    "Give a reason, in up to 1,000 characters."

// Earlier releases saved reasons that aren't like this, so a Decision can hold any Reason.
pub type NewReason = Reason
  where reasons.has_visible_letter_or_digit(it), "A reason needs a visible letter or digit."

// A keep that has a date is an approval, which lasts `through` that day in UTC unless it ends
// early.
pub data Decision { verdict: Verdict, reason: Reason, made: Stamp, through: time.Date? = none }

pub const max_approval_days = 365

// Why an approval ended early. A later decision ends one too, and is its own record of that.
pub type Ending = by_directory | by_hand(HandEnding)
pub data HandEnding { reason: Reason, made: Stamp }

// The approval that spared a flag from being asked about. Its date is copied here, since that's all
// that a manager may learn of another's decision.
pub data Carry { approval: FlagKey, through: time.Date }
