// Every review, newest first.
import locale
import extra/data_table { column }
import ../../src/account
import ../../src/reviews { Summary }
import ./layout { TwoLines }
import ./review_parts { DueBadge, Progress }
import ./shell { Shell }

view ReviewsScreen() at "/reviews" in Shell {
  live me = await Server.account.me()
  live summaries = await Server.reviews.list()
  live columns = [
    column("name", "Review"),
    column("due", "Status", sortable: false),
    column("progress", "Progress", has_data: false),
    column("kept", "Kept"),
    column("withdrawn", "Withdrawn"),
    column("carried", "Carried over"),
  ].filter(it => it.field != "carried" or @summaries.any(review => review.carried > 0))
  live table = data_table.table(@summaries, review => "{review.number}", @columns)

  <title>"Reviews"</title>
  <main class="flow">
    <header>
      <hgroup>
        <h1>"Reviews"</h1>
        <p>
          if @me.role is :manager {
            "The flags that you were asked about in each review."
          } else {
            "Each review compares the directory as it stood when the review started."
          }
        </p>
      </hgroup>
      if @me.role is :admin and @summaries.all(review => review.closed is not none) {
        <a class="button primary" href="/reviews/new">"Start a review"</a>
      }
    </header>
    <data_table.Table table={@table} label="All reviews" empty="There hasn't been a review yet.">
      view cell(review, field) {
        match field {
          "name" => <ReviewLink review={review}/>
          "due" => <DueBadge review={review}/>
          "progress" => <Progress
            flagged={review.flagged}
            kept={review.kept}
            withdrawn={review.withdrawn}
            carried={review.carried}
          />
          else => "{@table.cell_text(review, field)}"
        }
      }
    </data_table.Table>
    if @table.page_count > 1 { <data_table.Footer table={@table}/> }
  </main>
}

view ReviewLink(review: Summary) {
  <TwoLines detail="Started {locale.moment_date(review.started)}">
    <a class="row-link" href="/reviews/{review.number}">{review.name}</a>
  </TwoLines>
}
