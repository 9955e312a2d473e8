// What privacy.stet's proofs need, in order to change what has become of a flag and ask again.
part of state

// What has become of a flag.
pub data Fate { key: FlagKey, decision: Decision?, removal: Stamp?, ending: Ending? }

// No mutation can use this, since the rules couldn't be proved of it.
pub fn State.suppose(edit self, fate: Fate) {
  Fate { key, decision, removal, ending } = fate
  if decision is some(made) { @decisions.put(key, made) } else { @decisions.remove(key) }
  if removal is some(made) { @removals.put(key, made) } else { @removals.remove(key) }
  if ending is some(made) { @endings.put(key, made) } else { @endings.remove(key) }
}

// All that differs is what has become of flags that the viewer may not see.
pub spec fn State.looks_like(self, other: State, viewer: Viewer) -> Bool {
  identical(self, State { ..other, decisions: @decisions, removals: @removals, endings: @endings })
    and every key: FlagKey {
      if @is_visible(viewer, key) { identical(@decisions.row(key), other.decisions.row(key)) }
    }
}
