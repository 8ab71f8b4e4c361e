expect key("U.W. 101-12") == "uw101-12"
expect key(each("uw101 12", " UW 101 – 12.", "uw-101_12")) == "uw101-12"
expect key("UW 10-112") != key("UW 101-12")
expect key("UW 101/12") != key("UW 101-12")
expect key("Ö 5 A") == "ö5a"
expect key(" -. ") == ""

test "a key is its own key" (label: Text) { expect key(key(label)) == key(label) }

fn visible_chars() -> List<Char> {
  List
    .filled_by(0x11_0000, code => u32(code))
    .filter_map(code => Char.of(code))
    .filter(c => unicode.is_printable(c) and not unicode.is_default_ignorable(c))
}

test "every letter, number and accent tells two labels apart, and nothing else but a slash does" {
  for c in visible_chars() {
    counts = c == '/' or unicode.category(c).label[0] is 'L' | 'N' | 'M'
    expect (key("M{c}") != key("M")) == counts
  }
}

test "a key doesn't depend on case, or on how an accent was typed" {
  for c in visible_chars() {
    label = "M{c} 1"
    expect key(unicode.nfd(label)) == key(label) and key(unicode.lower(label)) == key(label)
  }
}

expect readings("SK 847") == ["sk847"]
expect readings("SK 847 A") == ["sk847a", "sk847"]
expect readings("SK 847a/2") == ["sk847a/2", "sk847a", "sk847"]
expect readings("2027/15/tip") == ["2027/15/tip", "2027/15", "2027"]
expect readings("UW 101-12/1/2") == ["uw101-12/1/2", "uw101-12/1", "uw101-12"]
expect readings("UW 101-12a/2/b") == ["uw101-12a/2/b", "uw101-12a/2", "uw101-12a", "uw101-12"]
expect readings("2027/15a") == ["2027/15a", "2027/15", "2027"]
expect readings("SK 847β") == ["sk847β", "sk847"]

// A longer number is another specimen, and not a fragment.
expect not readings(each("SK 8471", "SK 847-1", "SK 847 bis")).has("sk847")

// NOTES.md's rule, which goes from a specimen to its labels. Both of these are keys.
fn may_be_labelled(specimen: Str, label: Str) -> Bool {
  suffix = label.strip_prefix(specimen) else return false
  (letter, _) = suffix.cut('/')
  letter == "" or (specimen.ends_with("1") and letter is "a" | "β")
}

test "every short label is read as just the specimens that it could be from, longest first" {
  var labels: List<Text> = [""]
  for size in 1..=6 {
    labels = labels.flat_map(label => ["1", "a", "β", "/"].map(last => label + last))
    for label in labels {
      starts = List.filled_by(size + 1, cut => Text(label.first_chars(size - cut)))
      expect readings(label) == starts.filter(specimen => may_be_labelled(specimen, label))
    }
  }
}
