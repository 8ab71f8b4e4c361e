fn day(text: Str) -> Date { Date.parse(text) else panic("that's a date") }

expect due_date(day("2028-02-01"), 30, day("2028-12-31")) == day("2028-03-02")
expect due_date(day("2027-12-20"), 30, day("2027-12-31")) == day("2027-12-31")
expect due_date(day("9999-12-31"), 36_500, day("9999-12-31")) == day("9999-12-31")

expect local_date(day("2027-03-01").start_of_day() + 22h - 1s) == day("2027-03-01")
expect local_date(day("2027-03-01").start_of_day() + 22h) == day("2027-03-02")
