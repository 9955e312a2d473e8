// Shows why a permission was flagged.
import icons { Icon }
import ../../share/comparison { Comparison, Scope, Tally }
import ../../src/flags { FlagDetail, ListedFlag }
import ./flag_parts { peer_count }

pub view Evidence(detail: FlagDetail) {
  live tally = detail.comparison.tally()

  <div class="evidence">
    <p class="headline">
      <strong>{peer_count(@tally.holders, @tally.peers)}</strong>
      if @tally.holders == 1 { " holds {detail.flag.system}" } else { " hold {detail.flag.system}" }
    </p>
    <Crowd tally={@tally}/>
    <p class="muted explanation">{explanation(detail)}</p>
    <dl class="groups">
      for scope in Scope.all {
        group = detail.comparison.tally_in(scope)
        <div class.used={scope == detail.comparison.scope}>
          <dt>{group_name(detail.flag, scope)}</dt>
          <dd>
            if group.peers == 0 {
              "Nobody else"
            } else {
              "{group.holders.with_commas()} of {group.peers.with_commas()}"
            }
          </dd>
          <dd class="use">{group_use(scope, detail.comparison.scope)}</dd>
        </div>
      }
    </dl>
  </div>
}

const most_dots = 66

// A dot for each peer, filled if they hold the permission. A larger group gets a bar.
view Crowd(tally: Tally) {
  <div class="crowd" aria-hidden="true">
    if tally.peers <= most_dots {
      for position in 0..tally.peers {
        <span class="dot" class.holder={position < tally.holders}><Icon name={icons.user}/></span>
      }
    } else {
      <span class="bar">
        <span style.width="{(100 * tally.holders).ceil_div(tally.peers)}%"></span>
      </span>
    }
  </div>
}

fn group_name(flag: ListedFlag, scope: Scope) -> Text {
  match scope {
    :job => flag.title
    :department => "All of {flag.department}"
    :company => "Whole company"
  }
}

fn group_use(scope: Scope, used: Scope) -> Text {
  if scope == used {
    "Compared"
  } else if Int(scope) < Int(used) {
    "Too small"
  } else {
    "For context"
  }
}

fn explanation(detail: FlagDetail) -> Text {
  (flag, least) = (detail.flag, detail.policy.least_peers.with_noun("peer", "peers"))
  peers: Text = match flag.scope {
    :job => "These peers have the same title and department."
    :department =>
      "A comparison needs {least}, so this one was widened to all of {flag.department}."
    :company => "A comparison needs {least}, so this one was widened to the whole company."
  }

  "{peers} {flag.name} isn't counted."
}
