// Starting a review, with a forecast of what its policy would flag.
import calls
import locale
import router
import time
import ../../share/comparison { LeastPeers, Policy, RarePercent, Scope }
import ../../src/reviews { Forecast }
import ./flag_parts { scope_label }
import ./layout { Field }
import ./shell { Shell }

const usual_length = 14 * 24h

view StartScreen() at "/reviews/new" in Shell {
  live earlier = await Server.reviews.list()

  <title>"Start a review"</title>
  <main class="flow narrow">
    <hgroup>
      <h1>"Start a review"</h1>
      <p>"Each manager is asked about the unusual permissions of the people who report to them."</p>
    </hgroup>
    <StartForm usual={@earlier.first()?.policy else Policy {}}/>
  </main>
}

view StartForm(usual: Policy) {
  var now = Clock.now()
  var rare_percent: RarePercent? = usual.rare_percent
  var least_peers: LeastPeers? = usual.least_peers
  var asks_everything = false

  // allow(unchecked-edit): this adds a review, and only suggests the last one's policy.
  <form
    on.submit={
      number = await Server.reviews.start(form)
      router.push("/reviews/{number}")
    }
  >
    <div class="columns">
      <Field
        label="Name"
        name="name"
        value="{locale.moment_date(@now, :month_and_year)} review"
        required
      />
      <Field label="Due" name="due" type="date" value="{time.date(@now + usual_length)}" required/>
    </div>
    <PolicyFields rare_percent={edit @rare_percent} least_peers={edit @least_peers}/>
    <div class="field">
      <label>
        <input
          type="checkbox"
          name="asks_everything"
          aria-describedby="everything-hint"
          checked={edit @asks_everything}
        />
        "Ask about everything"
      </label>
      <small id="everything-hint" class="muted">
        "Carries nothing over, as for a yearly audit. An approval stays in force unless its flag is decided."
      </small>
    </div>
    if @rare_percent is some(rare_percent) and @least_peers is some(least_peers) {
      <ForecastCard
        policy={Policy { least_peers, rare_percent }}
        asks_everything={@asks_everything}
      />
    }
    <footer>
      <button type="button" on.click={router.push("/reviews")}>"Cancel"</button>
      <button class="primary">"Start the review"</button>
    </footer>
  </form>
}

view PolicyFields(edit rare_percent: RarePercent?, edit least_peers: LeastPeers?) {
  <div class="columns">
    <Field
      label="Rare means at most this percentage of peers"
      name="rare_percent"
      type="number"
      value={edit @rare_percent}
      required
    />
    <Field
      label="A comparison needs this many peers"
      name="least_peers"
      type="number"
      value={edit @least_peers}
      required
    />
  </div>
  <small class="muted">
    "Peers have the same department and title. If there are too few, the whole department is compared, and then the company."
  </small>
}

view ForecastCard(policy: Policy, asks_everything: Bool) {
  live latest = Server.reviews.forecast(policy, asks_everything: asks_everything)
  live shown = calls.keep_previous(@latest)

  <output class="card stack">
    if @shown.value is some(forecast) { <ForecastFigures forecast={forecast}/> }
  </output>
}

view ForecastFigures(forecast: Forecast) {
  if forecast.problem is some(problem) {
    <p class="warning">{problem}</p>
  } else {
    <p>
      <strong>
        "{forecast.scopes.size.with_commas()} of {forecast.permission_count.with_noun("permission", "permissions")}"
      </strong>
      " would be flagged, against these peer groups:"
    </p>
    <dl class="stats">
      for scope in Scope.all {
        <div>
          <dt>{scope_label(scope)}</dt><dd>"{forecast.scopes.count(it => it == scope)}"</dd>
        </div>
      }
    </dl>
    <p>
      <strong>"{forecast.carried.with_commas()} of them"</strong>
      " would be carried over by an approval, and not asked about."
    </p>
  }
}
