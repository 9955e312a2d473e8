// A reviewer's queue: the flags down the side, rarest first, and beside them the one that's open.
import icons { Icon }
import router
import widgets/shortcuts { Command }
import widgets/tabs
import widgets/toasts
import ../../src/flags
import ../../src/queue { Queue, Waiting }
import ./flag_card { FlagCard }
import ./flag_parts { peer_count }
import ./queue_welcome { NoReview, Welcome }
import ./shell { Shell }

// Security reviewers and administrators can also decide the flags that managers were asked about.
type Showing = everything | mine

var showing = Showing.everything

fn shown(waiting: [Waiting], choice: Showing) -> List<Waiting> {
  waiting.filter(flag => choice is :everything or flag.is_asked_of_me)
}

view QueueLayout(children: view()) in Shell {
  live mine = await Server.queue.mine()
  live open_number = router.segments().get(2)?.to_int()

  <main class="queue" class.has-flag={@open_number is not none}>
    <div class="work">children()</div>
    if @mine.review is some(review) and not @mine.waiting.is_empty() {
      <QueueList review={review.number} waiting={@mine.waiting} open_number={@open_number}/>
    }
  </main>
}

view QueueList(review: Int, waiting: [Waiting], open_number: Int?) {
  <aside aria-label="Waiting flags">
    <div class="row"><h2>"Waiting"</h2><small class="muted end">"Rarest first"</small></div>
    if waiting.all(flag => flag.is_asked_of_me) {
      <QueueLinks review={review} waiting={waiting} open_number={open_number}/>
    } else {
      <tabs.Tabs
        id="showing"
        aria-label="Flags to show"
        items={Showing.all}
        selected={@showing}
        on.select={@showing = value}
      >
        view label(choice) {
          "{if choice is :mine { "Asked of me" } else { "All" }} ({shown(waiting, choice).size})"
        }
      </tabs.Tabs>
      <tabs.Panel id="showing">
        <QueueLinks review={review} waiting={shown(waiting, @showing)} open_number={open_number}/>
      </tabs.Panel>
    }
  </aside>
}

view QueueLinks(review: Int, waiting: [Waiting], open_number: Int?) {
  <ul>
    for flag in waiting row_height 56 {
      <li>
        <a
          href="/queue/{review}/{flag.number}"
          aria-current={if flag.number == open_number { "page" }}
        >
          <strong>{flag.name}</strong>
          <span class="muted">{flag.system}</span>
          <span class="badge" class.warning={flag.holders == 0}>
            {peer_count(flag.holders, flag.peers)}
          </span>
        </a>
      </li>
    }
  </ul>
}

view QueueHome() at "/" in QueueLayout {
  live mine = await Server.queue.mine()

  <title>"Your queue"</title>
  if @mine.review is some(review) {
    <Welcome review={review} waiting={shown(@mine.waiting, @showing)}/>
  } else {
    <NoReview/>
  }
}

type Move = next | previous

view QueuedFlag(review: Int, number: Int) at "/queue/{review}/{number}" in QueueLayout {
  live mine = await Server.queue.mine()
  live detail = await Server.flags.one(review, number)
  live commands = [
    Command { id: Move.next, label: "Next flag", keys: "j" },
    Command { id: Move.previous, label: "Previous flag", keys: "k" },
  ]
  var listener = shortcuts.Listener()

  // The queue may still have the flags that have just been `decided`.
  fn go(move: Move, decided: [Int] = []) {
    waiting = shown(@mine.waiting, @showing).filter(flag => not decided.has(flag.number))
    if @mine.review?.number == review and neighbor(waiting, number, move) is some(other) {
      router.push("/queue/{review}/{other}")
    } else {
      router.push("/")
    }
  }

  <div class="stack" on.keydown={if @listener.press(event, @commands) is some(move) { go(move) }}>
    <div class="row steps">
      <a href="/">"Your queue"</a>
      <button
        class="ghost small end"
        aria-label="Previous flag"
        data-tip="Previous flag"
        data-tip-keys="K"
        on.click={go(:previous)}
      >
        <Icon name={icons.chevron_left}/>"Previous"
      </button>
      <button
        class="ghost small"
        aria-label="Next flag"
        data-tip="Next flag"
        data-tip-keys="J"
        on.click={go(:next)}
      >
        "Next"<Icon name={icons.chevron_right}/>
      </button>
    </div>
    <FlagCard
      detail={@detail}
      on.decide={
        toasts.show(saved_message(@detail.flag.name, value.size), kind: :success, duration: 3s)
        go(:next, decided: value)
      }
    />
  </div>
}

fn saved_message(name: Str, others: Int) -> Text {
  if others == 0 { return "Saved your decision on {name}." }
  "Saved your decisions on {name} and {others.with_noun("other", "others")}."
}

// This wraps around, so that a flag that was skipped comes up again.
fn neighbor(waiting: [Waiting], number: Int, move: Move) -> Int? {
  around =
    waiting.filter(flag => flag.number > number) + waiting.filter(flag => flag.number < number)
  if move is :next { around.first()?.number } else { around.last()?.number }
}
