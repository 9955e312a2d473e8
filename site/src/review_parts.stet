// The small pieces with which every screen describes a review.
import locale
import ../../src/reviews { Summary }

pub view DueBadge(review: Summary) {
  var now = Clock.now()
  live due = locale.date(review.due, :month_and_day)

  if review.closed is some(moment) {
    <span class="badge">"Closed {locale.moment_date(moment)}"</span>
  } else if locale.local_date(@now) is some(today) and review.due < today {
    <span class="badge danger">"Overdue since {@due}"</span>
  } else {
    <span class="badge primary">"Due {@due}"</span>
  }
}

pub view Progress(flagged: Int, kept: Int, withdrawn: Int) {
  <div class="review-progress">
    <div class="meter" aria-hidden="true">
      <span class="kept" style.flex-grow="{kept}"></span>
      <span class="withdrawn" style.flex-grow="{withdrawn}"></span>
      <span style.flex-grow="{flagged - kept - withdrawn}"></span>
    </div>
    <span class="muted">
      "{(kept + withdrawn).with_commas()} of {flagged.with_commas()} decided"
    </span>
  </div>
}
