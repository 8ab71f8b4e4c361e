// Today's date at the excavation, and the dates that callers give for what has happened.
import error
import time { Date }
import ./rules/deadlines

pub fn today() -> Date { deadlines.local_date(Clock.now()) }

// A date that's left out means today. One in the future gets 400.
pub fn past_or_today(field: Str, given: Date?) -> Date {
  day = given else return today()
  if day > today() {
    fail error.with_field(error.bad_request("That day is still to come."), field)
  }

  day
}
