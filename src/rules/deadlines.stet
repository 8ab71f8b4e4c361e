// How long a specimen may be away.
import sql { Row }
import time { Date }

pub type Days = Int where 1 <= it <= 36_500

// The date at the excavation. South Africa is two hours ahead of UTC all year.
pub fn local_date(now: Moment) -> Date { time.date(now + 2h) }

// The last day on which a specimen may be away, unless it's given an extension.
pub fn due_date(sent_on: Date, max_days_away: Days, expires_on: Date) -> Date {
  claim result.day_number() <= expires_on.day_number()
  claim result.day_number() - sent_on.day_number() <= max_days_away

  // The lab gets all of the time that those limits leave.
  claim result == expires_on or result.day_number() - sent_on.day_number() == max_days_away

  Date.from_day_number(min(sent_on.day_number() + max_days_away, expires_on.day_number()))
}

// ## A line's due date

// The due date of a line's dispatch, and the days until which the line has been extended.
pub data Deadline is Row { first_due_on: Date, extended_until: List<Date> }

spec fn Deadline.is_due_on(self, day: Date) -> Bool {
  (day == @first_due_on or @extended_until.has(day))
    and day >= @first_due_on
    and every until in @extended_until { day >= until }
}

pub fn Deadline.due_on(self) -> Date {
  claim @is_due_on(result)

  var due_on = @first_due_on
  for until in @extended_until {
    if until > due_on { due_on = until }
  }

  due_on
}

// ## Extensions

// One time that a specimen left under a permit.
pub data Trip is Row { line_id: Int, specimen_key: Text, sent_on: Date, deadline: Deadline }

// Of two trips on one day, the one that was entered last is the later.
spec fn is_latest(trip: Trip, trips: [Trip]) -> Bool {
  every other in trips {
    if other.specimen_key == trip.specimen_key {
      other.sent_on.day_number() <= trip.sent_on.day_number()
        and (other.sent_on.day_number() < trip.sent_on.day_number()
          or other.line_id <= trip.line_id)
    }
  }
}

fn Trip.is_after(self, other: Trip) -> Bool {
  (day, other_day) = (@sent_on.day_number(), other.sent_on.day_number())
  day > other_day or (day == other_day and @line_id > other.line_id)
}

// Returns each specimen's latest trip, by its key.
fn latest_trips(trips: [Trip]) -> Map<Text, Trip> {
  claim every key, trip in result {
    trip.specimen_key == key and trips.has(trip) and is_latest(trip, trips)
  }

  claim every trip in trips { result.has(trip.specimen_key) }

  var latest = Map<Text, Trip>()
  for trip in trips {
    if latest.get(trip.specimen_key) is some(other) and other.is_after(trip) { continue }
    latest[trip.specimen_key] = trip
  }

  latest
}

// Each says which of the named specimens is at fault.
pub type Refusal = not_sent(at: Size) | not_later(at: Size)

// Returns the ids of the lines that an extension covers, one for each specimen that it names.
pub fn covered_lines(trips: [Trip], named: [Text], until: Date) -> List<Int> {
  claim if succeeds {
    result.size == named.size and every at in 0..named.size {
      any trip in trips {
        trip.line_id == result[at]
          and trip.specimen_key == named[at]
          and is_latest(trip, trips)
          and until > trip.deadline.due_on()
      }
    }
  }

  // It's only refused for a specimen that never left, or that already has that long.
  claim if fails {
    any key in named {
      (every trip in trips { trip.specimen_key != key }) or any trip in trips {
        trip.specimen_key == key and is_latest(trip, trips) and until <= trip.deadline.due_on()
      }
    }
  }

  latest = latest_trips(trips)
  var line_ids = List<Int>()
  for at, key in named {
    trip = latest.get(key) else fail Refusal.not_sent(at)
    if until <= trip.deadline.due_on() { fail Refusal.not_later(at) }
    line_ids.push(trip.line_id)
  }

  line_ids
}

// An extension covers only the specimens that it names: once it's stored for the lines that were
// picked, the latest trip of each is due on its day, and every other trip is due when it was.
// Nothing calls this. It's here to be proved.
pub fn due_on_if_extended(trip: Trip, trips: [Trip], named: [Text], until: Date) -> Date {
  require trips.has(trip)
  require every other in trips { other.line_id != trip.line_id or other == trip }

  claim if succeeds {
    result
      == if named.has(trip.specimen_key) and is_latest(trip, trips) {
        until
      } else {
        trip.deadline.due_on()
      }
  }

  var stored = copy trip.deadline
  if covered_lines(trips, named, until).has(trip.line_id) { stored.extended_until.push(until) }
  stored.due_on()
}
