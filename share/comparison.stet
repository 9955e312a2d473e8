// How one person's permission compares with their peers'. The server works this out and saves it,
// and the page explains it.

// The groups that a person is compared with, narrowest first. `job` is the same department and
// title.
pub type Scope = job | department | company

// How many other people are in a group, and how many of those hold the permission.
pub data Tally { peers: Size, holders: Size } where holders <= peers

// `scope` is the group that counts. The others are there for context.
pub data Comparison { scope: Scope, job: Tally, department: Tally, company: Tally }

pub fn Comparison.tally_in(self, scope: Scope) -> Tally {
  match scope {
    :job => @job
    :department => @department
    :company => @company
  }
}

pub fn Comparison.tally(self) -> Tally { @tally_in(@scope) }

pub type LeastPeers = Int where 1 <= it <= 1_000, "Choose a number from 1 to 1,000."
pub type RarePercent = Int where 0 <= it <= 50, "Choose a percentage from 0 to 50."

// A group needs `least_peers`, and a permission is rare if at most `rare_percent` of them hold it.
pub data Policy { least_peers: LeastPeers = 5, rare_percent: RarePercent = 20 }

pub fn Policy.flags(self, tally: Tally) -> Bool {
  // The most holders that are still few is the chosen percentage of the peers, rounded down.
  spec most_holders = tally.peers * @rare_percent / 100
  claim result == (tally.peers >= @least_peers and tally.holders <= most_holders)

  // A permission that no peer holds is flagged whenever there are enough peers to tell.
  claim if tally.holders == 0 { result == (tally.peers >= @least_peers) }

  // Whatever the policy, nobody is asked about a permission that most peers hold.
  claim if 2 * tally.holders > tally.peers { not result }

  tally.peers >= @least_peers and 100 * tally.holders <= @rare_percent * tally.peers
}

// A review never asks about one permission and passes over a rarer one that has enough peers.
pub proof fn rarer_is_flagged_too(policy: Policy, flagged: Tally, rarer: Tally) {
  require policy.flags(flagged) and rarer.peers >= policy.least_peers
  require rarer.holders * flagged.peers <= flagged.holders * rarer.peers
  claim policy.flags(rarer)
}

expect Policy {}.flags(Tally { peers: 5, holders: 1 })
expect not Policy {}.flags(Tally { peers: 4, holders: 0 })
expect not Policy {}.flags(Tally { peers: 999, holders: 200 })  // This would round to 20%.
