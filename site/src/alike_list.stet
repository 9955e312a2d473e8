// The other flags that a reviewer can tick, to give them the same answer.
import ../../src/alike { AlikeFlag, EarlierDecision }
import ./layout { person_label }

// `ticks` has the ticked flags' numbers. They aren't stored with an unsaved decision.
pub view AlikeList(flags: [AlikeFlag], edit ticks: Set<Int>) {
  fn tick(number: Int, is_ticked: Bool) {
    if is_ticked { _ = @ticks.add(number) } else { _ = @ticks.swap_remove(number) }
  }

  <fieldset class="alike" data-never-store="">
    <legend>"Same answer for"</legend>
    <label class="all">
      <input
        type="checkbox"
        checked={flags.all(flag => @ticks.has(flag.number))}
        on.change={for flag in flags { tick(flag.number, checked) }}
      />
      "Tick all"
    </label>
    <ul>
      for flag in flags {
        <li>
          <label>
            <input
              type="checkbox"
              aria-describedby={
                if flag.earlier is not none or flag.news is not none { "notes-{flag.number}" }
              }
              checked={@ticks.has(flag.number)}
              on.change={tick(flag.number, checked)}
            />
            {person_label(flag.name, flag.email)}
          </label>
          <div id="notes-{flag.number}" class="notes">
            if flag.earlier is some(earlier) { <EarlierNote earlier={earlier}/> }
            if flag.news is some(news) { <small class="warning">{news}</small> }
          </div>
        </li>
      }
    </ul>
  </fieldset>
}

view EarlierNote(earlier: EarlierDecision) {
  live detail = " in {earlier.review_name}: “{earlier.reason}”"

  match earlier.verdict {
    :keep => <small class="muted">"Kept{@detail}"</small>
    :withdraw => <small class="warning">
      <span class="badge danger">"Withdrawn"</span>{@detail}
    </small>
  }
}
