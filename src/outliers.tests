import ./peers { Colleague }

type Letter = a | b | c
data Drawn { department: Letter, title: Letter, systems: List<Letter> }

fn census_of(people: [Drawn]) -> Census {
  Census(people.map(person => Colleague {
    department: person.department.name,
    title: person.title.name,
    systems: Set.of(person.systems.map(system => Text(system.name))),
  }))
}

// This follows the brief as one would by hand. Each flag is a person, a system, and its counts of
// peers and holders.
fn flags_by_hand(people: [Drawn], policy: Policy) -> List<(Int, Text, Int, Int)> {
  var flags = List<(Int, Text, Int, Int)>()
  for position, person in people {
    others = people[..position] + people[position + 1..]
    var group = others.filter(it => it.department == person.department and it.title == person.title)
    if group.size < policy.least_peers {
      group = others.filter(it => it.department == person.department)
    }

    if group.size < policy.least_peers { group = others }
    if group.size < policy.least_peers { continue }
    for system in Letter.all.filter(it => person.systems.has(it)) {
      holders = group.count(it => it.systems.has(system))
      if holders <= group.size * policy.rare_percent / 100 {
        flags.push((position, system.name, group.size, holders))
      }
    }
  }

  flags
}

test "the flags are those that one would find by hand, each once" (
  people: List<Drawn>,
  percent: comparison.RarePercent,
) {
  policy = Policy { least_peers: each(1, 2, 5), rare_percent: percent }
  found: List<(Int, Text, Int, Int)> = find(census_of(people), policy).map(it => {
    (
      Int(it.position),
      it.system,
      Int(it.comparison.tally().peers),
      Int(it.comparison.tally().holders),
    )
  })

  expect found.sorted() == flags_by_hand(people, policy)
}

test "rarity goes by the share of peers, and then by how many were compared" {
  expect is_rarer(Tally { peers: 40, holders: 2 }, Tally { peers: 5, holders: 1 })
  expect is_rarer(Tally { peers: 5, holders: 0 }, Tally { peers: 4_000, holders: 1 })
  expect is_rarer(Tally { peers: 40, holders: 0 }, Tally { peers: 5, holders: 0 })
  expect not is_rarer(Tally { peers: 5, holders: 1 }, Tally { peers: 5, holders: 1 })
}
