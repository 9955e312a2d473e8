// What the proofs about removals need to know of `latest_decisions`.
part of state

spec fn State.are_latest_of(self, latest: Map<Permission, FlagKey>, keys: [FlagKey]) -> Bool {
  @has_only_decisions(latest) and every key in keys { @covers(latest, key) }
}

spec fn State.has_only_decisions(self, latest: Map<Permission, FlagKey>) -> Bool {
  every permission, key in latest {
    @decisions.row(key) is not none
      and @flags.row(key) is some(flag)
      and permission == (flag.finding.employee_id, folded(flag.finding.system))
  }
}

// If the flag has been decided, `latest` has it or a later one.
spec fn State.covers(self, latest: Map<Permission, FlagKey>, key: FlagKey) -> Bool {
  if @decisions.row(key) is not none and @flags.row(key) is some(flag) {
    latest.get((flag.finding.employee_id, folded(flag.finding.system))) is some(last)
      and key <= last
  }
}
