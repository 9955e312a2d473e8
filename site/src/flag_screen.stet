// One flag, as it's opened from its review.
import ../../src/flags
import ./flag_card { FlagCard }
import ./shell { Shell }

view FlagScreen(review: Int, number: Int) at "/reviews/{review}/flags/{number}" in Shell {
  live detail = await Server.flags.one(review, number)

  <main class="flow narrow">
    <p class="muted"><a href="/reviews/{review}">{@detail.review_name}</a>" / Flag {number}"</p>
    <FlagCard detail={@detail}/>
  </main>
}
