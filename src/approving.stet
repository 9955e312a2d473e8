// Approvals, which are keeps that last until a date. This goes on from decisions.stet.
part of state

// ## Giving one

fn check_approval_date(verdict: Verdict, through: time.Date, today: time.Date) {
  if verdict is :withdraw {
    fail calls.invalid("Only a keep can have a date. Clear it to withdraw.", field: "through")
  }

  if not (1 <= through.day_number() - today.day_number() <= max_approval_days) {
    fail calls.invalid(
      "Choose a date from 1 to {max_approval_days} days after today, which is {today} in UTC.",
      field: "through",
    )
  }
}
