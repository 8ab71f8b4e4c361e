// How long a specimen may be away.
import time { Date }

pub type Days = Int where 1 <= it <= 36_500

// The date at the excavation. South Africa is two hours ahead of UTC all year.
pub fn local_date(now: Moment) -> Date { time.date(now + 2h) }

// The last day on which a specimen may be away, unless it's given an extension.
pub fn due_date(sent_on: Date, max_days_away: Days, expires_on: Date) -> Date {
  claim result.day_number() <= expires_on.day_number()
  claim result.day_number() - sent_on.day_number() <= max_days_away

  // The lab gets all of the time that those limits leave.
  claim result == expires_on or result.day_number() - sent_on.day_number() == max_days_away

  Date.from_day_number(min(sent_on.day_number() + max_days_away, expires_on.day_number()))
}
