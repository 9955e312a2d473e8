// The reviews. Everyone who is signed in may see a review's name, dates and policy.
part of state

pub fn State.latest_review(self) -> Int { @reviews.size() }

pub fn State.is_open(self, number: Int) -> Bool {
  @reviews.get(number) is some(review) and review.closed is none
}

pub fn State.review(self, _viewer: Viewer, number: Int) -> Review {
  @reviews.get(number) else fail calls.not_found("There's no such review.")
}

pub fn State.review_name(self, number: Int) -> Text { @reviews.get(number)?.name else "" }

pub fn State.newest_reviews(self, _viewer: Viewer) -> List<(Int, Review)> {
  @reviews.all().to_list().reversed()
}

pub fn State.add_review(edit self, admin: Staff, take review: Review, flags: [Flag]) -> Int {
  if @is_open(@latest_review()) {
    fail calls.invalid("A review is already open. Close that one first.")
  }

  carries = @carries_for(admin, flags, time.date(review.started.at), review.asks_everything)
  number = @latest_review() + 1
  @reviews.insert(number, review)
  for position, flag in flags {
    invariant has_gained(old self, self, number, flags[..position])
    invariant has_gained_carries(old self, self, number, carries[..position])

    @flags.insert((number, position + 1), flag)
    if carries[position] is some(carry) { @carries.insert((number, position + 1), carry) }
  }

  number
}

pub fn State.close_review(edit self, _admin: Staff, tx: Tx, number: Int) {
  review = @reviews.get(number) else fail calls.not_found("There's no such review.")
  if review.closed is not none { fail calls.invalid("That review has already been closed.") }
  @reviews.put(number, Review { ..review, closed: stamp(tx) })
}
