// Catalogue numbers, as people write them on bags and in reports.
import unicode

// Returns the form in which labels are compared, so that "U.W. 101-12" and "uw101 12" are the same
// specimen. Case and punctuation are dropped, but for a slash, which marks a fragment, and a break
// between two numbers, since 101-12 isn't 10-112.
pub fn key(label: Str) -> Text {
  var compact = "", follows_digit = false, follows_break = false
  for c in unicode.lower(label).chars {
    if not (c == '/' or unicode.is_letter(c) or unicode.is_digit(c)) {
      follows_break = true
      continue
    }

    if follows_digit and follows_break and unicode.is_digit(c) { compact.push('-') }
    compact.push_char(c)
    follows_digit = unicode.is_digit(c)
    follows_break = false
  }

  compact
}

pub fn has_repeats(keys: [Text]) -> Bool { Set.of(keys).size < keys.size }

// Returns the keys of the specimens that a label could belong to, longest first. A fragment has its
// specimen's number and then a slash and anything, a letter, or both, as in "SK 847a/2". That
// number may have slashes of its own, so it could end at any of them.
pub fn readings(label: Str) -> List<Text> {
  whole = key(label)
  var keys = List<Text>(), piece = whole[..]
  loop {
    keys.push(piece)
    if without_letter(piece) is some(number) { keys.push(number) }
    (before, some(_)) = piece.cut_last('/') else return keys
    piece = before
  }
}

// Returns none unless it ends in a digit and then one letter.
fn without_letter(piece: Str) -> Str? {
  var rest = piece
  letter = try rest.next_back()
  number = rest
  if unicode.is_letter(letter) and unicode.is_digit(try rest.next_back()) { number } else { none }
}
