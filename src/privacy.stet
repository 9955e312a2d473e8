// Proves that a manager can't tell whether another's flag has been decided, its removal confirmed
// or its approval ended, or how, why, when or by whom, apart from the date that a flag of their own
// carries over. Each function asks a query, changes those rows, and asks again. Nothing calls them.
// Add one for each new query that a manager may use.
import server/backend { Now, User }
import ./alike
import ./approvals
import ./flags
import ./queue
import ./records { FlagKey }
import ./removals
import ./reviews
import ./state { Fate, State }

// A refusal could give a secret away too, so it's caught and compared.
type Outcome<T, E> = replied(T) | refused(E)

fn outcome<T, E>(ask: fn() -> T fails E) -> Outcome<T, E> {
  :replied(ask() catch refusal { return :refused(refusal) })
}

pub fn flag_list_hides(edit db: State, fate: Fate, user: User, review: Int) -> ProofOnly<Bool>
    fails nothing {
  claim result

  before = outcome(() => flags.list(user, db, review))
  db.suppose(fate)
  after = outcome(() => flags.list(user, db, review))
  proof_only(db.shows(user, fate.key) or identical(before, after))
}

pub fn one_flag_hides(
  edit db: State,
  fate: Fate,
  user: User,
  review: Int,
  number: Int,
) -> ProofOnly<Bool> fails nothing {
  claim result

  before = outcome(() => flags.one(user, db, review, number))
  db.suppose(fate)

  prove every key: FlagKey {
    if not db.shows(user, fate.key) and db.viewer(user) returns viewer {
      identical((old db).decision(viewer, key), db.decision(viewer, key))
    }
  }

  // The earlier decision and the list of alike flags come only from flags that the user may see.
  proof {
    if not db.shows(user, fate.key)
        and db.viewer(user) returns viewer
        and db.saved_flag((review, number)) is some(flag) {
      state.earlier_decision_hides(old db, db, viewer, (review, number), flag)
      alike.list_hides(old db, db, viewer, (review, number), flag)
    }
  }

  after = outcome(() => flags.one(user, db, review, number))
  proof_only(db.shows(user, fate.key) or identical(before, after))
}

pub fn review_list_hides(edit db: State, fate: Fate, user: User) -> ProofOnly<Bool> fails nothing {
  claim result

  before = outcome(() => reviews.list(user, db))
  db.suppose(fate)
  prove every key: FlagKey {
    if not db.shows(user, fate.key) and db.viewer(user) returns viewer {
      identical((old db).decision(viewer, key), db.decision(viewer, key))
    }
  }

  prove every number: Int {
    if not db.shows(user, fate.key)
        and db.viewer(user) returns viewer
        and reviews.summary(old db, viewer, number) returns was
        and reviews.summary(db, viewer, number) returns now {
      identical(was, now)
    }
  }

  after = outcome(() => reviews.list(user, db))
  proof_only(db.shows(user, fate.key) or identical(before, after))
}

pub fn one_review_hides(edit db: State, fate: Fate, user: User, review: Int) -> ProofOnly<Bool>
    fails nothing {
  claim result

  before = outcome(() => reviews.one(user, db, review))
  db.suppose(fate)
  after = outcome(() => reviews.one(user, db, review))
  proof_only(db.shows(user, fate.key) or identical(before, after))
}

pub fn queue_hides(edit db: State, fate: Fate, user: User) -> ProofOnly<Bool> fails nothing {
  claim result

  before = outcome(() => queue.mine(user, db))
  db.suppose(fate)
  after = outcome(() => queue.mine(user, db))
  proof_only(db.shows(user, fate.key) or identical(before, after))
}

pub fn removal_list_hides(edit db: State, fate: Fate, user: User) -> ProofOnly<Bool> fails nothing {
  claim result

  before = outcome(() => removals.list(user, db))
  db.suppose(fate)
  after = outcome(() => removals.list(user, db))
  proof_only(db.shows(user, fate.key) or identical(before, after))
}

pub fn approval_list_hides(edit db: State, fate: Fate, user: User, now: Now) -> ProofOnly<Bool>
    fails nothing {
  claim result

  before = outcome(() => approvals.list(user, db, now))
  db.suppose(fate)
  after = outcome(() => approvals.list(user, db, now))
  proof_only(db.shows(user, fate.key) or identical(before, after))
}
