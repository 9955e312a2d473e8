// The form in which a reviewer keeps or withdraws a permission. A decision can't be undone, so
// choosing it and saving it are separate steps.
import form_state
import ../../src/flags { ListedFlag }
import ../../src/records { Verdict }

pub view DecisionForm(flag: ListedFlag, on.decide) {
  var reason = ""
  var verdict: Verdict? = none

  fn add_to_reason(sentence: Text) {
    await form_state.enter("decision", "reason", "{@reason.trim()} {sentence}.".trim())
  }

  <form
    id="decision"
    key="{flag.review}/{flag.number}"
    on.submit={
      await Server.flags.decide(flag.review, flag.number, form)
      await on.decide()
    }
  >
    <fieldset name="verdict">
      <legend>"Does {flag.name} still need {flag.system}?"</legend>
      <div class="choices">
        for choice in Verdict.all {
          <label class="choice {choice.name}">
            <input
              type="radio"
              name="verdict"
              value={choice.name}
              required
              on.change={@verdict = choice}
            />
            if choice is :keep { "Yes, keep it" } else { "No, withdraw it" }
          </label>
        }
      </div>
    </fieldset>
    <div>
      <label>
        "Reason" <textarea name="reason" rows="2" on.input={@reason = value}></textarea>
      </label>
    </div>
    <div class="row starters">
      if @verdict is some(chosen) {
        for starter in usual_reasons(chosen) {
          <button type="button" class="small" on.click={await add_to_reason(starter)}>
            {starter}
          </button>
        }
      }
    </div>
    <div class="row">
      <button class="primary">"Save decision"</button>
      <small class="muted">"The first decision saved is final."</small>
    </div>
  </form>
}

fn usual_reasons(verdict: Verdict) -> List<Text> {
  match verdict {
    :keep => ["Part of their duties", "Needed for a current project", "Covers for a colleague"]
    :withdraw => ["Left over from an earlier role", "The project has ended", "Granted by mistake"]
  }
}
