// What the server saves. The tables are private to this module, so the rest of the server can only
// reach them through the parts in state/, which say who may see and do what. A function there that
// takes `Staff` can only be called for an administrator. Every change has to pass rules.stet.
part proofs/state
part rules
part state/accounts
part state/approvals
part state/asking
part state/carrying
part state/decision_order
part state/decisions
part state/directory
part state/fates
part state/flags
part state/lookups
part state/removals
part state/reviews
part state/ticking
part state/waiting

import calls
import time
import server/backend { Staff, User }
import server/members
import server/saved_state { Tx }
import server/store
import ../share/names { key_of }
import ../share/reasons
import ./addresses { are_one_persons }
import ./job_key { JobKey }
import ./records {
  Account, Carry, Decision, Employee, Ending, Finding, Flag, FlagKey, HandEnding, NewReason, Review,
  Stamp, Verdict, max_alike, max_approval_days, max_flags,
}
import ./roles { Role }
import ./scan { Scan }
import ./scan_spec { folded }

pub data AccountIndexes { email: store.Index<Text> }

pub AccountIndexes is store.Indexes<Text, Account> {
  fn add_keys(edit self, _id: Text, account: Account) { @email.add_unique(account.email) }
}

pub data EmployeeIndexes { email: store.Index<Text>, former_email: store.Index<Text> }

pub EmployeeIndexes is store.Indexes<Text, Employee> {
  fn add_keys(edit self, _id: Text, employee: Employee) {
    @email.add_unique(employee.email)
    for former in employee.former_emails { @former_email.add(former) }
  }
}

pub data FlagIndexes { employee: store.Index<Text> }

pub FlagIndexes is store.Indexes<FlagKey, Flag> {
  fn add_keys(edit self, _key: FlagKey, flag: Flag) { @employee.add(flag.finding.employee_id) }
}

pub type State {
  accounts: store.Table<Text, Account, store.InMemory, AccountIndexes> = store.Table(),
  employees: store.Table<Text, Employee, store.InMemory, EmployeeIndexes> = store.Table(),
  reviews: store.Table<Int, Review> = store.Table(),
  flags: store.Table<FlagKey, Flag, store.InMemory, FlagIndexes> = store.Table(),
  decisions: store.Table<FlagKey, Decision> = store.Table(),
  removals: store.Table<FlagKey, Stamp> = store.Table(),
  endings: store.Table<FlagKey, Ending> = store.Table(),  // by the approval's flag
  carries: store.Table<FlagKey, Carry> = store.Table(),   // by the flag that's carried over
}

pub State is store.Tables

pub fn stamp(tx: Tx) -> Stamp { Stamp { user_id: tx.user_id, at: tx.now } }

pub const database = saved_state.Database<State>.new()

// Users sign in with an email address that they've shown is theirs. Their session is in a cookie.
pub const store_options: saved_state.Options = saved_state.Options {
  members: members.Options {
    token_transport: :cookie,
    names: :confirmed_emails,
    top_role: Role.admin.rank(),  // This lets one administrator remove another who has left.
  },
  max_change_bytes: 256 << 20,  // All of a review's flags are saved in one change.
}
