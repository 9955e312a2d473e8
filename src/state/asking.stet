// Whom a flag is asked of, and handing it over to someone else.
part of state

// A flag that no manager was asked about is asked of everyone who sees everything.
pub fn Viewer.was_asked(self, flag: Flag) -> Bool {
  address = flag.asked else return @sees_everything()
  address == @email and (flag.asked_id is none or flag.asked_id == @employee_id)
}

// The employee who was asked, as the directory has them today.
pub fn State.asked_employee(self, _admin: Staff, flag: Flag) -> Employee? {
  @known_employee(flag.asked_id else try @employee_at(try flag.asked))
}

// Whether another employee has or has had the address, so that its account can't see the flag.
pub fn State.has_changed_hands(self, _admin: Staff, flag: Flag) -> Bool {
  flag.asked is some(address) and flag.asked_id is some(id) and @employee_at(address) != id
}

pub fn State.asked_name(self, flag: Flag) -> Text {
  address = flag.asked else return "Security team"
  if flag.asked_id is some(id) { return @known_employee(id).name }
  if @employees.find(it => it.email, address) is some((_, manager)) { return manager.name }
  if @accounts.find(it => it.email, address) is some((_, account)) { account.name } else { address }
}

// ## Handing over

pub fn State.may_hand_over(self, viewer: Viewer, key: FlagKey, flag: Flag) -> Bool {
  viewer.role is :admin and @is_in_queue(viewer, key, flag)
}

pub fn State.hand_over(edit self, _admin: Staff, tx: Tx, key: FlagKey, account_id: Str) {
  flag = @flag_to_act_on(tx, key)
  if @is_carried(key) {
    fail calls.invalid("A flag that's carried over can't be handed over.")
  }

  reviewer = @accounts.get(account_id) else fail calls.not_found("There's no such account.")
  if @subject(flag).owns(reviewer.email) {
    fail calls.invalid("{reviewer.name} can't review their own access.")
  }

  @flags.put(key, Flag { ..flag, asked: reviewer.email, asked_id: @employee_at(reviewer.email) })
}
