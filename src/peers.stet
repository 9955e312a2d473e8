// Finds a person's peers, and counts how many of them hold a permission. A Census counts every
// group once, so that a comparison takes a few lookups however large the company is.
import ../share/comparison { Comparison, LeastPeers, Scope, Tally }
import ../share/names { key_of }
import ./records { Employee }

// An employee as they're compared, with each name as its key.
pub data Colleague { department: Text, title: Text, systems: Set<Text> }

pub fn Colleague.new(employee: Employee) -> Colleague {
  Colleague {
    department: key_of(employee.department),
    title: key_of(employee.title),
    systems: Set.of(employee.system_keys()),
  }
}

// A scope, and the department and title that its members share. Those that it ignores are empty.
type Group = (Scope, Text, Text)

fn Colleague.group(self, scope: Scope) -> Group {
  match scope {
    :job => (scope, @department, @title)
    :department => (scope, @department, "")
    :company => (scope, "", "")
  }
}

spec fn Colleague.is_in(self, group: Group) -> Bool { @group(group.0) == group }

pub type Census {
  pub readonly people: List<Colleague> = [],
  sizes: Map<Group, Int> = Map(),
  holders: Map<(Group, Text), Int> = Map(),
}
  claim every group: Group {
    (@sizes.get(group) else 0) == @people.count(it => it.is_in(group))
  }
  claim every group: Group, system: Text {
    (@holders.get((group, system)) else 0)
      == @people.count(it => it.is_in(group) and it.systems.has(system))
  }

pub fn Census.new(people: [Colleague]) -> Census {
  claim result.people == people

  var census = Census {}
  for done, person in people {
    invariant census.people == people[..done]

    census.add(person)
  }

  census
}

fn Census.add(edit self, person: Colleague) {
  claim @people == old @people + [person]

  count_in(person.group(:job), person, edit @sizes, edit @holders)
  count_in(person.group(:department), person, edit @sizes, edit @holders)
  count_in(person.group(:company), person, edit @sizes, edit @holders)
  @people.push(person)
}

fn count_in(
  group: Group,
  person: Colleague,
  edit sizes: Map<Group, Int>,
  edit holders: Map<(Group, Text), Int>,
) {
  claim every other: Group {
    (sizes.get(other) else 0) == ((old sizes).get(other) else 0) + Int(other == group)
  }

  claim every other: Group, system: Text {
    (holders.get((other, system)) else 0)
      == ((old holders).get((other, system)) else 0)
        + Int(other == group and person.systems.has(system))
  }

  sizes.get_or_insert(group, 0) += 1
  for held in person.systems {
    invariant every other: Group, system: Text {
      is_counted = other == group and person.systems.has(system) and not _rest.has(system)
      (holders.get((other, system)) else 0)
        == ((old holders).get((other, system)) else 0) + Int(is_counted)
    }

    holders.get_or_insert((group, held), 0) += 1
  }
}

// Compares the person at `position` with their peers. `system` is a key.
pub fn Census.compare(self, position: Size, system: Text, least_peers: LeastPeers) -> Comparison {
  require position < @people.size
  claim every scope: Scope {
    is_true_tally(result.tally_in(scope), @people, position, scope, system)
  }

  // A group widens just when it's too small.
  claim (result.scope is :job) == (result.job.peers >= least_peers)
  claim (result.scope is :company)
    == (result.job.peers < least_peers and result.department.peers < least_peers)

  job = @tally(position, :job, system)
  department = @tally(position, :department, system)
  scope: Scope = if job.peers >= least_peers {
    :job
  } else if department.peers >= least_peers {
    :department
  } else {
    :company
  }

  Comparison { scope, job, department, company: @tally(position, :company, system) }
}

fn Census.tally(self, position: Size, scope: Scope, system: Text) -> Tally {
  require position < @people.size
  claim is_true_tally(result, @people, position, scope, system)

  person = @people[position]
  group = person.group(scope)
  Tally {
    peers: (@sizes.get(group) else 0) - 1,
    holders: (@holders.get((group, system)) else 0) - Int(person.systems.has(system)),
  }
}

// This is what a tally means. It counts everyone else, one by one, and never the person under
// review.
pub spec fn is_true_tally(
  tally: Tally,
  people: [Colleague],
  position: Size,
  scope: Scope,
  system: Text,
) -> Bool {
  require position < people.size

  (person, others) = (people[position], people[..position] + people[position + 1..])
  tally.peers == others.count(other => are_peers(person, other, scope))
    and tally.holders
      == others.count(other => are_peers(person, other, scope) and other.systems.has(system))
}

pub spec fn are_peers(a: Colleague, b: Colleague, scope: Scope) -> Bool {
  match scope {
    :job => a.department == b.department and a.title == b.title
    :department => a.department == b.department
    :company => true
  }
}
