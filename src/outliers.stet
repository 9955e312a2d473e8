// Finds the permissions that few of their holder's peers have.
import ../share/comparison { Comparison, Policy, Tally }
import ./peers { Census }

// `position` is the person's place in the census, and `system` is a key.
pub data Outlier { position: Size, system: Text, comparison: Comparison }

// Returns them rarest first. Full ties stay in the census's order.
pub fn find(census: Census, policy: Policy) -> List<Outlier> {
  claim every outlier: Outlier { result.has(outlier) == is_outlier(outlier, census, policy) }
  claim every i in 1..result.size { may_precede(result[i - 1], result[i]) }
  claim has_no_repeats(result)

  var found = List<Outlier>()
  for position in 0..census.people.size {
    invariant every outlier: Outlier {
      found.has(outlier) == (outlier.position < position and is_outlier(outlier, census, policy))
    }

    invariant has_no_repeats(found)
    invariant every j in 0..found.size {
      every i in 0..j { found[i].position <= found[j].position }
    }

    found.append(outliers_of(census, position, policy))
  }

  found.sort_with((a, b) => is_rarer(a.comparison.tally(), b.comparison.tally()))
  found
}

fn outliers_of(census: Census, position: Size, policy: Policy) -> List<Outlier> {
  require position < census.people.size
  claim every outlier: Outlier {
    result.has(outlier) == (outlier.position == position and is_outlier(outlier, census, policy))
  }

  claim has_no_repeats(result)

  var found = List<Outlier>()
  person = census.people[position]
  for system in person.systems {
    invariant every outlier: Outlier {
      is_done = outlier.position == position and not _rest.has(outlier.system)
      found.has(outlier) == (is_done and is_outlier(outlier, census, policy))
    }

    invariant has_no_repeats(found)

    compared = census.compare(position, system, policy.least_peers)
    if policy.flags(compared.tally()) {
      found.push(Outlier { position, system, comparison: compared })
    }
  }

  found
}

// This compares the shares exactly. Of two equal ones, the larger group is the stronger evidence.
fn is_rarer(a: Tally, b: Tally) -> Bool {
  (i128(a.holders) * b.peers, b.peers) < (i128(b.holders) * a.peers, a.peers)
}

pub spec fn is_outlier(outlier: Outlier, census: Census, policy: Policy) -> Bool {
  outlier.position < census.people.size
    and census.people[outlier.position].systems.has(outlier.system)
    and outlier.comparison == census.compare(outlier.position, outlier.system, policy.least_peers)
    and policy.flags(outlier.comparison.tally())
}

// The smaller share comes first, then the larger group, and then the earlier place in the census.
spec fn may_precede(earlier: Outlier, later: Outlier) -> Bool {
  (a, b) = (earlier.comparison.tally(), later.comparison.tally())
  if a.holders * b.peers != b.holders * a.peers { return a.holders * b.peers < b.holders * a.peers }
  if a.peers != b.peers { return a.peers > b.peers }
  earlier.position <= later.position
}

spec fn has_no_repeats(outliers: [Outlier]) -> Bool {
  every j in 0..outliers.size {
    every i in 0..j { outliers[i] != outliers[j] }
  }
}
