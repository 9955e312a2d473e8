// What the proofs need to know of the list under "Same answer for".
part of alike

// The 100 is that of `is_fair_list`.
spec fn are_first_queued(keys: [FlagKey], db: State, viewer: Viewer, key: FlagKey) -> Bool {
  keys.size <= 100
    and are_ascending(keys)
    and (every it in keys {
      db.belongs_in_viewers_queue(viewer, key)
        and db.belongs_in_viewers_queue(viewer, it)
        and db.are_alike(key, it)
    })
    and every it: FlagKey {
      if db.belongs_in_viewers_queue(viewer, key)
          and db.belongs_in_viewers_queue(viewer, it)
          and db.are_alike(key, it) {
        keys.has(it) or (keys.size == 100 and keys[99].1 < it.1)
      }
    }
}

proof fn fair_lines(
  lines: [AlikeFlag],
  keys: [FlagKey],
  db: State,
  user: User,
  viewer: Viewer,
  key: FlagKey,
) {
  require are_first_queued(keys, db, viewer, key) and lines.size == keys.size
  require every other: FlagKey {
    db.belongs_in_users_queue(user, other) == db.belongs_in_viewers_queue(viewer, other)
  }

  require every i in 0..keys.size {
    lines[i].number == keys[i].1 and is_fair_line(lines[i], db, keys[i])
  }

  claim is_fair_list(lines, db, user, key)

  prove every i in 0..keys.size { keys[i].0 == key.0 and is_offered(db, user, key, keys[i].1) }
  prove every number: Int {
    if is_offered(db, user, key, number) {
      keys.has((key.0, number)) or (keys.size == 100 and keys[99].1 < number)
    }
  }
}

// This is for privacy.stet.
pub proof fn list_hides(one: State, other: State, viewer: Viewer, key: FlagKey, flag: Flag) {
  require one.looks_like(other, viewer) and one.saved_flag(key) == flag
  claim if list(one, viewer, key, flag) returns was and list(other, viewer, key, flag) returns now {
    identical(was, now)
  }

  prove if one.flags_like(viewer, key, flag) returns was
      and other.flags_like(viewer, key, flag) returns now {
    identical(was, now)
  }

  prove every it: FlagKey {
    if one.key_if_in_queue(viewer, it) returns was
        and other.key_if_in_queue(viewer, it) returns now {
      identical(was, now)
    }
  }

  prove if listed_keys(one, viewer, key, flag) returns was
      and listed_keys(other, viewer, key, flag) returns now {
    identical(was, now)
  }

  prove every it: FlagKey {
    if line(one, viewer, it) returns was and line(other, viewer, it) returns now {
      identical(was, now)
    }
  } by {
    if one.saved_flag(it) is some(its_flag) {
      state.earlier_decision_hides(one, other, viewer, it, its_flag)
    }
  }
}
