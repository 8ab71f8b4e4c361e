// Catalogue numbers, as people write them on bags and in reports.
import unicode

// Returns the form in which labels are compared, so that "U.W. 101-12" and "uw101 12" are the same
// specimen. Case and punctuation are dropped, but for a slash, which marks a fragment, and a break
// between two numbers, since 101-12 isn't 10-112. The rest is kept, since M¹, M² and M₂ are three
// teeth.
pub fn key(label: Str) -> Text {
  var compact = "", follows_number = false, follows_break = false
  for c in unicode.name_key(label).chars {
    category = unicode.category(c)
    is_accent = category is :nonspacing_mark | :spacing_mark | :enclosing_mark
    if is_break(c) or (is_accent and follows_break) {
      follows_break = true
      continue
    }

    is_number = category is :decimal_number | :letter_number | :other_number
    if follows_number and follows_break and is_number { compact.push('-') }
    compact.push_char(c)
    follows_number = is_number
    follows_break = false
  }

  unicode.nfc(compact)  // Some letters combine once the break between them has gone.
}

fn is_break(c: Char) -> Bool {
  c.is_space()
    or (c != '/' and unicode.is_punctuation_or_symbol(c))
    or unicode.is_default_ignorable(c)
    or unicode.category(c) is :control | :format
}

pub fn has_repeats(keys: [Text]) -> Bool { Set.of(keys).size < keys.size }

// Returns the keys of the specimens that a label could belong to, longest first. A fragment has its
// specimen's number and then a slash and anything, a letter, or both, as in "SK 847a/2". That
// number may have slashes of its own, so it could end at any of them.
pub fn readings(label: Str) -> List<Text> {
  whole = key(label)
  var keys = List<Text>(), piece = whole[..]
  loop {
    keys.push(piece)
    if without_letter(piece) is some(number) { keys.push(number) }
    (before, some(_)) = piece.cut_last('/') else return keys
    piece = before
  }
}

// Returns none unless it ends in a digit and then one letter.
fn without_letter(piece: Str) -> Str? {
  var rest = piece
  letter = try rest.next_back()
  number = rest
  if unicode.is_letter(letter) and unicode.is_digit(try rest.next_back()) { number } else { none }
}
