// Everything about one flag: who and what, the evidence, and the decision or the form for it.
import avatar { Avatar }
import drafts
import locale
import ../../src/flags { FlagDetail, ListedFlag }
import ./decision_form { DecisionForm }
import ./evidence { Evidence }
import ./flag_parts { StatusBadge }
import ./hand_over { HandOver }
import ./layout { person_label }

pub view FlagCard(detail: FlagDetail, on.decide: List<Int>) {
  live flag = detail.flag

  <title>"{@flag.name} · {@flag.system}"</title>
  <div class="flag-card">
    <div class="subject">
      <Avatar name={@flag.name}/>
      <hgroup>
        <h1>"{@flag.name} · {@flag.system}"</h1>
        <div class="row">
          <span class="muted">
            "{@flag.title}, {@flag.department} · {@flag.email} · Asked: {@flag.asked}"
          </span>
          if detail.may_hand_over { <HandOver flag={@flag}/> }
        </div>
      </hgroup>
    </div>
    <Evidence detail={detail}/>
    if @flag.carried_from is some(name) {
      <SavedDecision heading="Approved in {name}" flag={@flag}/>
    } else {
      if detail.earlier is some(earlier) and detail.earlier_review_name is some(name) {
        <SavedDecision heading="Earlier, in {name}" flag={earlier} is_earlier={true}/>
      }
      if @flag.status is :carried { <SavedDecision heading="Approved earlier" flag={@flag}/> }
    }
    if @flag.status is :kept | :withdrawn {
      <SavedDecision heading="Decision" flag={@flag}/>
    } else if detail.obstacle is some(obstacle) {
      <p class="alert">{obstacle}</p>
    } else {
      if detail.news is some(news) { <p class="alert warning">{news}</p> }
      if @flag.status is :carried {
        <p class="alert">
          "Nobody has to decide this. If you do, your decision replaces the approval."
        </p>
      }
      <DecisionForm flag={@flag} alike={detail.alike} on.decide={await on.decide(value)}/>
    }
    <drafts.UnsavedDrafts/>
  </div>
}

// An earlier decision's approval may have ended since, so its date isn't given as current.
view SavedDecision(heading: Str, flag: ListedFlag, is_earlier: Bool = false) {
  <div class="saved-decision">
    <div class="row">
      <h2>{heading}</h2>
      <StatusBadge status={flag.status}/>
      if flag.decided_at is some(moment) {
        <span class="muted">
          "by {person_label(flag.decided_by, flag.decided_by_email)}, {locale.date_time(moment)}"
        </span>
      }
    </div>
    if flag.approved_through is some(last_day) {
      label = if is_earlier { "Originally approved through" } else { "Approved through" }
      <p>"{label} {locale.date(last_day)}"</p>
    }
    if flag.decided_at is not none { <blockquote>{flag.reason}</blockquote> }
  </div>
}
