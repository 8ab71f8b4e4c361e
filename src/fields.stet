// The kinds of value that several routes read, with their limits.
import time { Date }
import unicode
import server/owned

pub type Name = Text
  where not it.is_blank() and it.char_count() <= 200, "must have 1 to 200 characters"

// A reason, or the reference of a letter that gives one.
pub type Remark = Text
  where not it.is_blank() and it.char_count() <= 500, "must have 1 to 500 characters"

// A specimen's catalogue number, or a fragment's.
pub type Label = Text
  where it.char_count() <= 100 and it.chars.any(c => unicode.is_letter(c) or unicode.is_digit(c)),
    "must have a letter or a digit, and at most 100 characters"

const analysis_letters = ascii_set("abcdefghijklmnopqrstuvwxyz0123456789-")

// A kind of test, such as "radiocarbon" or "micro-ct". A report is matched to a promise by this, so
// it can only be spelled one way.
pub type Analysis = Text
  where 1 <= it.size <= 60 and it.bytes.all(b => analysis_letters.has(b)),
    "must be 1 to 60 lower-case letters, digits and hyphens"

// The most specimens or fragments in one request.
pub const max_items = 2000

pub type Labels = List<Label> where 1 <= it.size <= max_items

// Postgres has no year 0.
pub type Day = Date where it.year >= 1, "must be in the year 1 or later"

// Reads a list's `after` and `limit` from the query string.
pub type Paging = owned.Wanted<100>
