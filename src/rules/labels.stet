// Catalogue numbers, as people write them on bags and in reports.
import unicode

// Returns the form in which labels are compared, so that "U.W. 101-12" and "uw101 12" are the same
// specimen. Case and punctuation are dropped, but for a slash, which marks a fragment, and a break
// between two numbers, since 101-12 isn't 10-112.
pub fn key(label: Str) -> Text {
  var compact = "", follows_digit = false, follows_break = false
  for c in unicode.lower(label).chars {
    if not (c == '/' or unicode.is_letter(c) or unicode.is_digit(c)) {
      follows_break = true
      continue
    }

    if follows_digit and follows_break and unicode.is_digit(c) { compact.push('-') }
    compact.push_char(c)
    follows_digit = unicode.is_digit(c)
    follows_break = false
  }

  compact
}

pub fn has_repeats(keys: [Text]) -> Bool { Set.of(keys).size < keys.size }

// Returns the keys of the specimens that a label could belong to, nearest first. A fragment has its
// specimen's number and then a slash and anything, a letter, or both, as in "SK 847a/2".
pub fn readings(label: Str) -> List<Text> {
  var keys: List<Text> = [key(label)]
  if keys[0].cut_last('/') is (piece, some(_)) { keys.push(copy piece) }

  piece = copy keys[keys.size - 1]
  if piece.bytes.last_items(2) is [digit, letter] and digit.is_digit() and letter.is_letter() {
    keys.push(piece.first_bytes(piece.size - 1))
  }

  keys
}
