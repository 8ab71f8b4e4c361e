// How long a specimen may be away.
import sql { Row }
import time { Date }

pub type Days = Int where 1 <= it <= 36_500

// The date at the excavation. South Africa is two hours ahead of UTC all year.
pub fn local_date(now: Moment) -> Date { time.date(now + 2h) }

// The last day on which a specimen may be away, unless it's given an extension.
pub fn due_date(sent_on: Date, max_days_away: Days, expires_on: Date) -> Date {
  claim result.day_number() <= expires_on.day_number()
  claim result.day_number() - sent_on.day_number() <= max_days_away

  // The lab gets all of the time that those limits leave.
  claim result == expires_on or result.day_number() - sent_on.day_number() == max_days_away

  Date.from_day_number(min(sent_on.day_number() + max_days_away, expires_on.day_number()))
}

// One time that a specimen left under a permit.
pub data Trip is Row { line_id: Int, specimen_key: Text, sent_on: Date, due_on: Date }

// Of two trips on one day, the one that was entered last is the later.
fn Trip.is_after(self, other: Trip) -> Bool {
  (day, other_day) = (@sent_on.day_number(), other.sent_on.day_number())
  day > other_day or (day == other_day and @line_id > other.line_id)
}

// Returns the trips that an extension covers, by specimen: the latest of each one that it names.
pub fn covered_trips(trips: [Trip], named: Set<Text>) -> Map<Text, Trip> {
  // An extension covers only the specimens that it names.
  claim every key, trip in result {
    named.has(key) and trip.specimen_key == key and trips.has(trip)
  }

  // It misses none of them, and never goes to an earlier trip.
  claim every trip in trips {
    if named.has(trip.specimen_key) {
      result.get(trip.specimen_key) is some(covered)
        and covered.sent_on.day_number() >= trip.sent_on.day_number()
    }
  }

  var covered = Map<Text, Trip>()
  for trip in trips {
    if not named.has(trip.specimen_key) { continue }
    if covered.get(trip.specimen_key) is some(latest) and latest.is_after(trip) { continue }
    covered[trip.specimen_key] = trip
  }

  covered
}
