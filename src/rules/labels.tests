expect key("U.W. 101-12") == "uw101-12"
expect key(each("uw101 12", " UW 101 – 12.", "uw-101_12")) == "uw101-12"
expect key("UW 10-112") != key("UW 101-12")
expect key("UW 101/12") != key("UW 101-12")
expect key("Ö 5 A") == "ö5a"
expect key(" -. ") == ""

test "a key is its own key" (label: Text) { expect key(key(label)) == key(label) }

expect readings("SK 847") == ["sk847"]
expect readings("SK 847 A") == ["sk847a", "sk847"]
expect readings("SK 847a/2") == ["sk847a/2", "sk847a", "sk847"]
expect readings("2027/15/tip") == ["2027/15/tip", "2027/15"]

// A longer number is another specimen, and not a fragment.
expect not readings(each("SK 8471", "SK 847-1", "SK 847 bis")).has("sk847")
