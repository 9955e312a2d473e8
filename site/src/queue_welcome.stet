// What the queue shows until a flag is opened.
import icons { Icon }
import ../../src/account
import ../../src/queue { Waiting }
import ../../src/reviews { Summary }
import ./review_parts { DueBadge, Progress }

pub view Welcome(review: Summary, waiting: [Waiting]) {
  <div class="welcome">
    <div class="row">
      <a href="/reviews/{review.number}">{review.name}</a><DueBadge review={review}/>
    </div>
    if waiting.first() is some(rarest) {
      <h1>"{waiting.size.with_noun("permission needs", "permissions need")} a second look"</h1>
      <p class="muted">
        "Everyone's access was compared with that of similar colleagues. You're only asked about permissions that at most {review.policy.rare_percent}% of them hold. Keep or withdraw each one, and say why."
      </p>
      <a class="button primary" href="/queue/{review.number}/{rarest.number}">
        "Start with the rarest"<Icon name={icons.arrow_right}/>
      </a>
    } else {
      <h1>"Nothing is waiting for you"</h1>
      <p class="muted">
        "Thank you. There's no unusual access left for you to decide in this review."
      </p>
      <a class="button" href="/reviews/{review.number}">"See the review"</a>
    }
    if review.flagged > 0 {
      <Progress
        flagged={review.flagged}
        kept={review.kept}
        withdrawn={review.withdrawn}
        carried={review.carried}
      />
    }
  </div>
}

pub view NoReview() {
  live me = Server.account.me()

  <div class="welcome">
    <h1>"No review is open"</h1>
    if @me?.role is some(:admin) {
      <ol>
        <li>
          <a href="/employees">"List your employees"</a>
          "Add them one at a time, import a spreadsheet, or try the sample company."
        </li>
        <li>
          <a href="/people">"Invite the reviewers"</a>
          "Managers sign in with the address that they have in the directory."
        </li>
        <li>
          <a href="/reviews/new">"Start a review"</a>
          "Choose what counts as rare, and see how much that would flag."
        </li>
      </ol>
    } else if @me is not none {
      <p class="muted">
        "When the next one starts, any unusual access that you're asked about will be here."
      </p>
    }
  </div>
}
