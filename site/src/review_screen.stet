// One review: how far it has got, and each of its flags.
import browser
import icons { Icon }
import extra/data_table { Query }
import widgets/dialog
import widgets/tabs
import ../../src/account
import ../../src/flags
import ../../src/reviews { Summary }
import ./flag_table { FlagTable }
import ./report_csv
import ./review_parts { DueBadge, Progress }
import ./reviewer_table { ReviewerTable }
import ./shell { Shell }

// The table's filters are kept in the address, so they're still there after a visit to a flag.
view ReviewScreen(
  number: Int,
  edit search: Text = "",
  edit filter: Text = "",
  edit sort: Text = "",
  edit page: Int = 1,
  edit page_size: Int = 25,
) at "/reviews/{number}" in Shell {
  live me = await Server.account.me()
  live review = await Server.reviews.one(number)
  live rows = await Server.flags.list(number)
  live query = Query {
    search: @search,
    filter: @filter,
    sort: @sort,
    page: @page,
    page_size: @page_size,
  }

  <title>{@review.name}</title>
  <main class="flow">
    <header>
      <hgroup>
        <div class="row">
          <h1>{@review.name}</h1><DueBadge review={@review}/>
          if @review.asks_everything { <span class="badge">"Asks about everything"</span> }
        </div>
        <p>{describe(@review)}</p>
      </hgroup>
      <button on.click={Files.download(File([report_csv.text_of(@rows)], "{@review.name}.csv"))}>
        <Icon name={icons.download}/>"Download CSV"
      </button>
      if @me.role is :admin and @review.closed is none { <CloseButton review={@review}/> }
    </header>
    <dl class="stats">
      <div>
        <dt>
          if @me.role is :manager { "Asked of you" } else { "Flagged" }
        </dt>
        <dd>{@review.flagged.with_commas()}</dd>
      </div>
      <div><dt>"Kept"</dt><dd>{@review.kept.with_commas()}</dd></div>
      <div><dt>"Withdrawn"</dt><dd>{@review.withdrawn.with_commas()}</dd></div>
      if @review.carried > 0 {
        <div><dt>"Carried over"</dt><dd>{@review.carried.with_commas()}</dd></div>
      }
      <div>
        <dt>
          if @review.closed is none { "Waiting" } else { "Not decided" }
        </dt>
        <dd>{undecided(@review).with_commas()}</dd>
      </div>
    </dl>
    <Progress
      flagged={@review.flagged}
      kept={@review.kept}
      withdrawn={@review.withdrawn}
      carried={@review.carried}
    />
    <ReportTabs review={@review} is_admin={@me.role is :admin}>
      <FlagTable
        flags={@rows}
        query={@query}
        on.query={(@search, @filter, @sort, @page, @page_size) = value.parts()}
      />
    </ReportTabs>
  </main>
}

type Report = by_flag | by_reviewer

// `children` is the table of flags, which is all that anyone but an administrator gets.
view ReportTabs(review: Summary, is_admin: Bool, children: view()) {
  var report = Report.by_flag

  if not is_admin {
    children()
    return
  }
  <tabs.Tabs
    id="report"
    aria-label="Report"
    items={Report.all}
    selected={@report}
    on.select={@report = value}
  >
    view label(choice) {
      if choice is :by_flag { "Flags" } else { "Reviewers" }
    }
  </tabs.Tabs>
  <tabs.Panel id="report">
    match @report {
      :by_flag => children()
      :by_reviewer => <ReviewerTable
        review={review.number}
        is_open={review.closed is none}
        has_carried={review.carried > 0}
      />
    }
  </tabs.Panel>
}

fn undecided(review: Summary) -> Int {
  review.flagged - review.kept - review.withdrawn - review.carried
}

fn describe(review: Summary) -> Text {
  permissions = review.permission_count.with_noun("permission", "permissions")
  "{permissions} across {review.headcount.with_commas()} people · Flagged if at most {review.policy.rare_percent}% of peers hold one · Peer groups of {review.policy.least_peers} or more"
}

view CloseButton(review: Summary) {
  live warning: Text = if undecided(review) == 0 {
    "Every flag has been decided{if review.carried > 0 { " or carried over" } else { "" }}."
  } else {
    "{undecided(review).with_noun("flag", "flags")} will be recorded as not decided."
  }

  <button
    class.primary={undecided(review) == 0}
    on.click={
      detail = "{@warning} A review can't be reopened."
      if await dialog.confirm("Close this review?", detail: detail, accept: "Close it") {
        await Server.reviews.close(review.number)
      }
    }
  >
    "Close the review"
  </button>
}
