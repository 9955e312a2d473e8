// The small pieces with which every screen describes a review.
import locale
import ../../src/reviews { Summary }

pub view DueBadge(review: Summary) {
  var now = Clock.now()
  live due = locale.date(review.due, :month_and_day)

  if review.closed is some(moment) {
    <span class="badge">"Closed {locale.moment_date(moment)}"</span>
  } else if locale.local_date(@now) is some(today) and review.due < today {
    <span class="badge danger">"Overdue since {@due}"</span>
  } else {
    <span class="badge primary">"Due {@due}"</span>
  }
}

// Nobody has to decide a flag that's carried over, so those are left out of the count and the bar.
pub view Progress(flagged: Int, kept: Int, withdrawn: Int, carried: Int) {
  live asked = flagged - carried
  live is_all_carried = @asked == 0 and carried > 0

  <div class="review-progress">
    <div class="meter" aria-hidden="true">
      if @is_all_carried { <span class="carried" style.flex-grow="{carried}"></span> }
      <span class="kept" style.flex-grow="{kept}"></span>
      <span class="withdrawn" style.flex-grow="{withdrawn}"></span>
      <span style.flex-grow="{@asked - kept - withdrawn}"></span>
    </div>
    <span class="muted">
      if @is_all_carried {
        "All carried over"
      } else {
        "{(kept + withdrawn).with_commas()} of {@asked.with_commas()} decided"
      }
    </span>
  </div>
}
