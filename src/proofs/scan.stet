// The steps from what's proved of a Census to what `Scan.new` claims of the directory.
part of scan

// ## From the directory to the census

spec fn is_staff_of(staff: [Subject], directory: Directory) -> Bool {
  current = directory.entry_list().filter(it => not it.value.has_left)
  is_permutation(staff, current.map(it => (it.key, it.value)))
}

spec fn stands_for(person: Colleague, employee: Employee) -> Bool {
  person.department == folded(employee.department)
    and person.title == folded(employee.title)
    and every system: Text {
      person.systems.has(system) == scan_spec.has_system(employee, system)
    }
}

spec fn stand_for(people: [Colleague], staff: [Subject]) -> Bool {
  people.size == staff.size and every i in 0..staff.size { stands_for(people[i], staff[i].1) }
}

proof fn staff_are_listed(staff: [Subject], directory: Directory) {
  require is_staff_of(staff, directory)
  claim every i in 0..staff.size {
    directory.get(staff[i].0) == staff[i].1 and not staff[i].1.has_left
  }

  claim every id, employee in directory { employee.has_left or staff.has((id, employee)) }
  claim every j in 0..staff.size {
    every i in 0..j { staff[i].0 != staff[j].0 }
  }
}

proof fn staff_count(staff: [Subject], directory: Directory, counts: fn(Text, Employee) -> Bool) {
  require is_staff_of(staff, directory)
  claim staff.count(it => counts(it.0, it.1))
    == directory.entry_list().count(it => not it.value.has_left and counts(it.key, it.value))
}

proof fn count_of_others(
  people: [Colleague],
  staff: [Subject],
  position: Size,
  f: fn(Colleague) -> Bool,
  g: fn(Subject) -> Bool,
) {
  require position < staff.size and people.size == staff.size
  require every i in 0..staff.size { g(staff[i]) == (i != position and f(people[i])) }
  claim (people[..position] + people[position + 1..]).count(f) == staff.count(g)

  prove every n in 0..=staff.size {
    staff[..n].count(g) == people[..n].count(f) - Int(position < n and f(people[position]))
  }
}

proof fn tally_is_true(
  tally: Tally,
  people: [Colleague],
  staff: [Subject],
  directory: Directory,
  position: Size,
  scope: Scope,
  system: Text,
) {
  require is_staff_of(staff, directory) and stand_for(people, staff) and position < staff.size
  require peers.is_true_tally(tally, people, position, scope, system)
  claim tally.peers == scan_spec.peer_count(directory, staff[position], scope)
  claim tally.holders == scan_spec.holder_count(directory, staff[position], scope, system)

  (person, subject) = (people[position], staff[position])
  staff_are_listed(staff, directory)
  staff_count(staff, directory, (id, other) => scan_spec.is_peer(subject, id, other, scope))
  count_of_others(
    people,
    staff,
    position,
    other => peers.are_peers(person, other, scope),
    it => scan_spec.is_peer(subject, it.0, it.1, scope),
  )
  staff_count(
    staff,
    directory,
    (id, other) => scan_spec.is_peer(subject, id, other, scope)
      and scan_spec.has_system(other, system),
  )
  count_of_others(
    people,
    staff,
    position,
    other => peers.are_peers(person, other, scope) and other.systems.has(system),
    it => scan_spec.is_peer(subject, it.0, it.1, scope) and scan_spec.has_system(it.1, system),
  )
}

proof fn comparison_is_true(
  census: Census,
  staff: [Subject],
  directory: Directory,
  position: Size,
  system: Text,
  policy: Policy,
) {
  require is_staff_of(staff, directory)
    and stand_for(census.people, staff)
    and position < staff.size

  spec compared = census.compare(position, system, policy.least_peers)
  claim scan_spec.is_true_comparison(compared, directory, staff[position], system, policy)
  claim policy.flags(compared.tally())
    == scan_spec.is_unusual(directory, staff[position], system, policy)

  tally_is_true(compared.tally_in(:job), census.people, staff, directory, position, :job, system)
  tally_is_true(
    compared.tally_in(:department),
    census.people,
    staff,
    directory,
    position,
    :department,
    system,
  )
  tally_is_true(
    compared.tally_in(:company),
    census.people,
    staff,
    directory,
    position,
    :company,
    system,
  )
}

proof fn systems_are_counted(keys: [List<Text>], staff: [Subject], directory: Directory) {
  require is_staff_of(staff, directory) and keys.size == staff.size
  require every i in 0..staff.size { scan_spec.are_keys_of(keys[i], staff[i].1) }
  claim keys.sum(held => scan_spec.distinct_count(held))
    == directory.entry_list()
      .filter(it => not it.value.has_left)
      .sum(it => scan_spec.system_count(it.value))

  prove every i in 0..staff.size {
    scan_spec.distinct_count(keys[i]) == scan_spec.system_count(staff[i].1)
  } by {
    prove keys[i] == staff[i].1.systems.map(held => folded(held))
  }

  prove keys.sum(held => scan_spec.distinct_count(held))
    == staff.sum(it => scan_spec.system_count(it.1))
}

// ## From outliers to flags

spec fn is_finding_of(made: Finding, id: Str, employee: Employee, outlier: Outlier) -> Bool {
  made.employee_id == id
    and made.name == employee.name
    and made.department == employee.department
    and made.title == employee.title
    and made.comparison == outlier.comparison
    and folded(made.system) == outlier.system
    and any held in employee.systems { held == made.system }
}

spec fn are_made_from(flags: [Flag], found: [Outlier], staff: [Subject]) -> Bool {
  flags.size == found.size and every i in 0..found.size {
    staff.get(found[i].position) is some(subject)
      and is_finding_of(flags[i].finding, subject.0, subject.1, found[i])
  }
}

proof fn findings_are_true(
  flags: [Flag],
  found: [Outlier],
  census: Census,
  staff: [Subject],
  directory: Directory,
  policy: Policy,
) {
  require is_staff_of(staff, directory)
    and stand_for(census.people, staff)
    and are_made_from(flags, found, staff)
  require every outlier in found { outliers.is_outlier(outlier, census, policy) }
  claim every i in 0..flags.size {
    scan_spec.is_true_finding(flags[i].finding, directory, policy)
  } by {
    staff_are_listed(staff, directory)
    comparison_is_true(census, staff, directory, found[i].position, found[i].system, policy)
  }
}

proof fn has_its_flag(outlier: Outlier, flags: [Flag], found: [Outlier], staff: [Subject]) {
  require are_made_from(flags, found, staff)
    and found.has(outlier)
    and outlier.position < staff.size
  claim flags.any(flag => scan_spec.is_about(flag, staff[outlier.position].0, outlier.system))
}

proof fn nothing_is_missed(
  flags: [Flag],
  found: [Outlier],
  census: Census,
  staff: [Subject],
  directory: Directory,
  policy: Policy,
) {
  require is_staff_of(staff, directory)
    and stand_for(census.people, staff)
    and are_made_from(flags, found, staff)
  require every outlier: Outlier {
    found.has(outlier) == outliers.is_outlier(outlier, census, policy)
  }

  claim scan_spec.misses_nothing(flags, directory, policy)

  staff_are_listed(staff, directory)
  prove every position in 0..staff.size {
    every held in staff[position].1.systems {
      if scan_spec.is_unusual(directory, staff[position], folded(held), policy) {
        flags.any(flag => scan_spec.is_about(flag, staff[position].0, folded(held)))
      }
    }
  } by {
    comparison_is_true(census, staff, directory, position, folded(held), policy)
    compared = census.compare(position, folded(held), policy.least_peers)
    has_its_flag(
      Outlier { position, system: folded(held), comparison: compared },
      flags,
      found,
      staff,
    )
  }
}
