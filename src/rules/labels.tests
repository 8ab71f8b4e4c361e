expect key("U.W. 101-12") == "uw101-12"
expect key(each("uw101 12", " UW 101 – 12.", "uw-101_12")) == "uw101-12"
expect key("UW 10-112") != key("UW 101-12")
expect key("UW 101/12") != key("UW 101-12")
expect key("Ö 5 A") == "ö5a"
expect key(" -. ") == ""

test "a key is its own key" (label: Text) { expect key(key(label)) == key(label) }
