// What a review's flags should be, in terms of the directory alone. It's only for proofs, and it
// keeps clear of the code in scan.stet and peers.stet, so that one slip can't change both.
import extra/text_order
import ../share/comparison { Comparison, Policy, Scope }
import ../share/names { key_of }
import ./addresses { are_one_persons }
import ./records { Employee, Finding, Flag }

pub type Directory = Map<Text, Employee>

// ## Peers

// A name as it's compared. This is shared with the code, so scan.tests and names.tests check it.
// The `else` is for running out of memory, and spares each proof from showing that this returns.
pub spec fn folded(name: Str) -> Text {
  if key_of(name) returns _ { key_of(name) } else { "" }
}

// `system` is folded, here and below.
pub spec fn has_system(employee: Employee, system: Text) -> Bool {
  any held in employee.systems { folded(held) == system }
}

pub spec fn are_keys_of(keys: [Text], employee: Employee) -> Bool {
  keys.size == employee.systems.size
    and every i, held in employee.systems { keys[i] == folded(held) }
}

// An earlier release may have saved two spellings of one system, which count once.
pub spec fn system_count(employee: Employee) -> Int {
  distinct_count(employee.systems.map(held => folded(held)))
}

pub spec fn distinct_count(keys: [Text]) -> Int {
  last = keys.last() else return 0
  others = keys[..keys.size - 1]
  distinct_count(others) + Int(not others.has(last))
}

pub spec fn are_in_one_group(a: Employee, b: Employee, scope: Scope) -> Bool {
  (scope is :company or folded(a.department) == folded(b.department))
    and (scope is not :job or folded(a.title) == folded(b.title))
}

// The employee under review, and their id.
pub type Subject = (Text, Employee)

pub spec fn is_peer(subject: Subject, id: Text, other: Employee, scope: Scope) -> Bool {
  id != subject.0 and not other.has_left and are_in_one_group(subject.1, other, scope)
}

pub spec fn peer_count(directory: Directory, subject: Subject, scope: Scope) -> Int {
  directory.entry_list().count(it => is_peer(subject, it.key, it.value, scope))
}

pub spec fn holder_count(
  directory: Directory,
  subject: Subject,
  scope: Scope,
  system: Text,
) -> Int {
  directory.entry_list()
    .count(it => is_peer(subject, it.key, it.value, scope) and has_system(it.value, system))
}

pub spec fn scope_for(directory: Directory, subject: Subject, policy: Policy) -> Scope {
  if peer_count(directory, subject, :job) >= policy.least_peers { return :job }
  if peer_count(directory, subject, :department) >= policy.least_peers {
    :department
  } else {
    :company
  }
}

pub spec fn is_true_comparison(
  compared: Comparison,
  directory: Directory,
  subject: Subject,
  system: Text,
  policy: Policy,
) -> Bool {
  compared.scope == scope_for(directory, subject, policy) and every scope: Scope {
    compared.tally_in(scope).peers == peer_count(directory, subject, scope)
      and compared.tally_in(scope).holders == holder_count(directory, subject, scope, system)
  }
}

pub spec fn is_unusual(
  directory: Directory,
  subject: Subject,
  system: Text,
  policy: Policy,
) -> Bool {
  scope = scope_for(directory, subject, policy)
  peers = peer_count(directory, subject, scope)
  peers >= policy.least_peers
    and 100 * holder_count(directory, subject, scope, system) <= policy.rare_percent * peers
}

// ## Flags

// It's about a current employee and an unusual system of theirs, and all of its figures are right.
pub spec fn is_true_finding(finding: Finding, directory: Directory, policy: Policy) -> Bool {
  employee = directory.get(finding.employee_id) else return false
  (subject, system) = ((finding.employee_id, employee), folded(finding.system))
  not employee.has_left
    and finding.name == employee.name
    and finding.department == employee.department
    and finding.title == employee.title
    and (any held in employee.systems { held == finding.system })
    and is_unusual(directory, subject, system, policy)
    and is_true_comparison(finding.comparison, directory, subject, system, policy)
}

// It's asked of the employee's manager, unless there's none, they've left, or their address is one
// of the employee's own, apart from a tag.
pub spec fn is_rightly_asked(flag: Flag, directory: Directory) -> Bool {
  employee = directory.get(flag.finding.employee_id) else return false
  if employee.manager_id is some(id)
      and directory.get(id) is some(manager)
      and not manager.has_left
      and not are_one_persons(employee.email, manager.email)
      and not employee.former_emails.any(former => are_one_persons(former, manager.email)) {
    flag.asked == manager.email and flag.asked_id == id
  } else {
    flag.asked is none and flag.asked_id is none
  }
}

pub spec fn is_about(flag: Flag, employee_id: Text, system: Text) -> Bool {
  flag.finding.employee_id == employee_id and folded(flag.finding.system) == system
}

pub spec fn misses_nothing(flags: [Flag], directory: Directory, policy: Policy) -> Bool {
  every id, employee in directory {
    every held in employee.systems {
      if not employee.has_left and is_unusual(directory, (id, employee), folded(held), policy) {
        flags.any(flag => is_about(flag, id, folded(held)))
      }
    }
  }
}

pub spec fn has_no_repeats(flags: [Flag]) -> Bool {
  every j in 0..flags.size {
    every i in 0..j {
      not is_about(flags[i], flags[j].finding.employee_id, folded(flags[j].finding.system))
    }
  }
}

// The smaller share comes first, then the larger group, and then the earlier name.
pub spec fn may_precede(earlier: Finding, later: Finding) -> Bool {
  (a, b) = (
    earlier.comparison.tally_in(earlier.comparison.scope),
    later.comparison.tally_in(later.comparison.scope),
  )
  if a.holders * b.peers != b.holders * a.peers { return a.holders * b.peers < b.holders * a.peers }
  if a.peers != b.peers { return a.peers > b.peers }
  text_order.sort_key(earlier.name) <= text_order.sort_key(later.name)
}
