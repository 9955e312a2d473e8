// The calls that run a review, and what they leave behind.
import calls { ExportCall }
import time
import server/scenarios { Checkpoint, TestClient, last_as_reply, wait }
import ../../share/comparison { Policy }
import ../approvals
import ../flags { ListedFlag }
import ../records { Name, NewReason, Verdict }
import ../reviews
import ./directory { import_file }

// Scenes begin on March 1.
pub fn march(day: Int) -> time.Date { time.Date.of(2027, 3, day) else panic("there's no such day") }

pub fn day(text: Str) -> time.Date { time.Date.parse(text) else panic("that isn't a date") }

pub fn starting(name: Name, policy: Policy = Policy {}) -> ExportCall<Int> {
  Server.reviews.start(name, march(15), policy)
}

// Closes the open review, imports any file, and starts the next. Returns its number.
pub fn review_again(admin: TestClient, name: Name, file: Str? = none) -> Int {
  admin.send(Server.reviews.close(admin.send(Server.reviews.list())[0].number))
  if file is some(text) { import_file(admin, text) }
  admin.send(starting(name))
}

// `through` makes a keep an approval, and `ticked` has the other flags that get the same answer.
pub fn deciding(
  number: Int,
  verdict: Verdict,
  reason: NewReason = "I checked.",
  through: Str? = none,
  ticked: List<Int> = [],
  review: Int = 1,
) -> ExportCall<()> {
  Server.flags.decide(review, number, verdict, reason, through: through.map(day), ticked: ticked)
}

pub fn ending(number: Int = 1, reason: NewReason = "Rota changed") -> ExportCall<()> {
  Server.approvals.end(1, number, reason)
}

pub fn flag_for(reader: TestClient, number: Int) -> ListedFlag {
  reader.send(Server.flags.list(1)).first_where(it => it.number == number) else panic("not listed")
}

pub fn in_force(admin: TestClient) -> List<Text> {
  admin.send(Server.approvals.list())
    .filter(it => it.ended_at is none)
    .map(it => "{it.name}, {it.system}, {it.through}, {it.decided_by}")
}

// Returns the first line of the newest mail to them.
pub fn mail_to(name: Str, since: Checkpoint) -> Text? {
  wait(20s)
  sent = since.outgoing_calls("MAIL {name}@example.com")
  if sent.is_empty() { none } else { last_as_reply(sent).body.lines()[0] }
}
