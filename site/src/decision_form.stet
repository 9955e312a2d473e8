// The form in which a reviewer keeps or withdraws a permission. A decision can't be undone, so
// choosing it and saving it are separate steps.
import drafts
import editing { Draft }
import time
import ../../src/alike { AlikeFlag }
import ../../src/flags { ListedFlag }
import ../../src/records { NewReason, Verdict }
import ./alike_list { AlikeList }

data Answer { verdict: Verdict, reason: NewReason, through: time.Date? }

// `on.decide` is given the numbers of the other flags that got the same answer.
pub view DecisionForm(flag: ListedFlag, alike: [AlikeFlag], on.decide: List<Int>) {
  var draft = Draft<Answer>.blank()
  var ticks = Set<Int>()

  // A flag leaves the list if someone else decides it, and its tick then counts for nothing.
  live ticked = alike.map(other => other.number).filter(number => @ticks.has(number))

  fn add_to_reason(sentence: Text) {
    reason = "{@draft.reason.text().trim()} {sentence}."
    editing.enter(edit @draft.reason, reason.trim())
  }

  fn save(answer: Answer) {
    await Server.flags.decide(
      flag.review,
      flag.number,
      answer.verdict,
      answer.reason,
      through: answer.through,
      ticked: @ticked,
    )
  }

  <form
    edits={edit @draft}
    key="{flag.review}/{flag.number}"
    on.submit={
      others = copy @ticked
      await save(form)
      form.reset()
      await on.decide(others)
    }
  >
    <fieldset>
      <legend>"Does {flag.name} still need {flag.system}?"</legend>
      <div class="choices">
        for choice in Verdict.all {
          <label class="choice {choice.name}">
            <input
              type="radio"
              name="verdict"
              value={choice.name}
              required
              checked={edit @draft.verdict}
            />
            if choice is :keep { "Yes, keep it" } else { "No, withdraw it" }
          </label>
        }
      </div>
    </fieldset>
    <div>
      <label>
        "Reason" <textarea rows="2" value={edit @draft.reason}></textarea>
      </label>
    </div>
    <div class="row starters">
      if @draft.verdict.value() is some(chosen) {
        for starter in usual_reasons(chosen) {
          <button type="button" class="small" on.click={add_to_reason(starter)}>{starter}</button>
        }
      }
    </div>
    <div>
      <label>
        "Don't ask again through"
        <input
          type="date"
          name="through"
          aria-describedby="through-hint"
          value={edit @draft.through}
        />
      </label>
      <small id="through-hint" class="muted">
        "Optional, for a keep. Later reviews won't ask until after this day in UTC, unless their job or this access changes."
      </small>
    </div>
    if not alike.is_empty() { <AlikeList flags={alike} ticks={edit @ticks}/> }
    // The queue's buttons and keys leave by code, which would otherwise discard what's typed.
    <drafts.Autosave name="/decision/{flag.review}/{flag.number}"/>
    <div class="row">
      <button class="primary">
        if @ticked.is_empty() { "Save decision" } else { "Save {@ticked.size + 1} decisions" }
      </button>
      <small class="muted">"The first decision saved is final."</small>
    </div>
  </form>
}

fn usual_reasons(verdict: Verdict) -> List<Text> {
  match verdict {
    :keep => ["Part of their duties", "Needed for a current project", "Covers for a colleague"]
    :withdraw => ["Left over from an earlier role", "The project has ended", "Granted by mistake"]
  }
}
