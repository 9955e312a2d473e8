// Turns the directory into the flags that a review would raise.
part proofs/scan

import extra/text_order
import ../share/comparison { Comparison, Policy, Scope, Tally }
import ./outliers { Outlier }
import ./peers { Census, Colleague }
import ./records { Employee, Finding, Flag, max_flags }
import ./scan_spec { Directory, Subject, folded }

pub data Scan { headcount: Int, permission_count: Int, flags: List<Flag> }

pub data TooManyFlags { count: Int }

pub fn Scan.new(directory: Directory, policy: Policy) -> Scan {
  claim if succeeds {
    every flag in result.flags { scan_spec.is_true_finding(flag.finding, directory, policy) }
  }

  claim if succeeds {
    every flag in result.flags { scan_spec.is_rightly_asked(flag, directory) }
  }

  claim if succeeds { scan_spec.misses_nothing(result.flags, directory, policy) }
  claim if succeeds { scan_spec.has_no_repeats(result.flags) }
  claim if succeeds {
    every i in 1..result.flags.size {
      scan_spec.may_precede(result.flags[i - 1].finding, result.flags[i].finding)
    }
  }

  claim if succeeds {
    result.headcount == directory.entry_list().count(it => not it.value.has_left)
  }

  claim if succeeds {
    result.permission_count == directory.entry_list()
      .filter(it => not it.value.has_left)
      .sum(it => scan_spec.system_count(it.value))
  }

  claim if succeeds { result.flags.size <= max_flags }
  claim if fails e { e.count > max_flags }

  staff = current_staff(directory)
  census = census_of(staff)
  found = outliers.find(census, policy)

  // This comes before the flags are built, since they take far more memory than the outliers.
  if found.size > max_flags { fail TooManyFlags { count: found.size } }

  keys = staff.map(((_, employee)) => employee.system_keys())  // once, and not for each flag
  flags = found.map(outlier => {
    (id, employee) = staff[outlier.position]
    asked = whom_to_ask(directory, employee)
    Flag {
      finding: finding(id, employee, keys[outlier.position], outlier),
      asked,
      asked_id: if asked is none { none } else { employee.manager_id },
    }
  })

  proof staff_are_listed(staff, directory)
  proof systems_are_counted(keys, staff, directory)
  proof findings_are_true(flags, found, census, staff, directory, policy)
  proof nothing_is_missed(flags, found, census, staff, directory, policy)

  Scan { headcount: staff.size, permission_count: keys.sum(held => count_distinct(held)), flags }
}

// Compares each of one employee's systems, in order. Someone who has left has no peers.
pub fn compare_all(directory: Directory, employee_id: Str, policy: Policy) -> List<Comparison> {
  claim if directory.get(employee_id) is some(employee) and not employee.has_left {
    result.size == employee.systems.size and every i, held in employee.systems {
      scan_spec.is_true_comparison(
        result[i],
        directory,
        (employee_id, employee),
        folded(held),
        policy,
      )
    }
  } else {
    result.is_empty()
  }

  staff = current_staff(directory)
  proof staff_are_listed(staff, directory)
  position = staff.find_where(((id, _)) => id == employee_id) else return []
  census = census_of(staff)
  prove every held in staff[position].1.systems {
    compared = census.compare(position, folded(held), policy.least_peers)
    scan_spec.is_true_comparison(compared, directory, staff[position], folded(held), policy)
  } by {
    comparison_is_true(census, staff, directory, position, folded(held), policy)
  }

  keys = staff[position].1.system_keys()
  keys.map(key => census.compare(position, key, policy.least_peers))
}

// They're in order of name, which settles ties between flags.
fn current_staff(directory: Directory) -> List<(Text, Employee)> {
  claim is_staff_of(result, directory)
  claim every j in 0..result.size {
    every i in 0..j {
      text_order.sort_key(result[i].1.name) <= text_order.sort_key(result[j].1.name)
    }
  }

  var staff = List<(Text, Employee)>()
  for id, employee in directory {
    if not employee.has_left { staff.push((id, employee)) }
  }

  staff.sort_by(((_, employee)) => text_order.sort_key(employee.name))
  staff
}

fn census_of(staff: [(Text, Employee)]) -> Census {
  claim stand_for(result.people, staff)

  Census(staff.map(((_, employee)) => Colleague(employee)))
}

fn count_distinct(keys: [Text]) -> Int {
  claim result == scan_spec.distinct_count(keys)

  var seen = Set<Text>()
  for done, key in keys {
    invariant seen.size == scan_spec.distinct_count(keys[..done])
    invariant every it: Text { seen.has(it) == keys[..done].has(it) }

    _ = seen.add(key)
  }

  seen.size
}

fn finding(employee_id: Str, employee: Employee, keys: [Text], outlier: Outlier) -> Finding {
  proved require scan_spec.are_keys_of(keys, employee)
  claim is_finding_of(result, employee_id, employee, outlier)

  place = keys.find(outlier.system) else panic("an outlier is a system that they hold")
  Finding {
    employee_id,
    name: employee.name,
    department: employee.department,
    title: employee.title,
    system: employee.systems[place],
    comparison: outlier.comparison,
  }
}

fn whom_to_ask(directory: Directory, employee: Employee) -> Text? {
  claim if result is some(address) { not employee.owns(address) }

  manager = try directory.get(try employee.manager_id)
  if manager.has_left or employee.owns(manager.email) { none } else { manager.email }
}
