// Returns a text's words as they're read, with one space between them.
fn normalized(text: Str) -> Text {
  reading = Reading.of_words(text)
  var out = ""
  for span in reading.parts {
    if not out.is_empty() { out.push(' ') }
    for c in reading.at(span) { out.push_char(c) }
  }

  out
}

test normalized {
  ""                        => ""
  " ...!? "                 => ""
  "  Salire,le   SCALE! "   => "salire le scale"
  "àèéìòù ÀÈÉÌÒÙ"           => "aeeiou aeeiou"
  "te\u{300} perche\u{301}" => "te perche"
  "caffe' caffe` caffe´"    => "caffe caffe caffe"
  "l'amo l’amo l\u{2bc}amo" => "l amo l amo l amo"
  "«italo-greco»…"          => "italo greco"
  "sca\u{ad}le\u{a0}mobili" => "scale mobili"
  "\u{fb01}ore"             => "fiore"
  "7 nani"                  => "7 nani"
  "Π greco"                 => "π greco"
}

test "reading a text again changes nothing" (text: Text) {
  expect normalized(normalized(text)) == normalized(text)
}

test "a space between two texts adds no letter and loses none" (left: Text, right: Text) {
  expect letters_of("{left} {right}") == letters_of(left) + letters_of(right)
}

// One of each kind of character, and what it's read as. A space stands for a division.
table Sign     | typed: Str | read_as: Str {
  small        | "a"        | "a"
  capital      | "R"        | "r"
  accented     | "È"        | "e"
  digit        | "7"        | "7"
  sharp_s      | "ß"        | "ss"
  ligature     | "\u{fb01}" | "fi"
  accent       | "\u{301}"  | ""
  spacing_mark | "\u{903}"  | ""
  keycap       | "\u{20e3}" | ""
  soft_hyphen  | "\u{ad}"   | ""
  space        | " "        | " "
  newline      | "\n"       | " "
  apostrophe   | "’"        | " "
  emoji        | "🎣"       | " "
}

test "a text is read as its characters are, one by one" (signs: List<Sign>) {
  typed = signs.map(sign => Text(sign.typed)).join("")
  plain = signs.map(sign => Text(sign.read_as)).join("")
  expect normalized(typed) == plain.words().list().join(" ")
}

test "nothing is cut from a long word or a long text" {
  text = each("a", "a ").repeat(5_000) + "z"
  expect normalized(text) == text
}

test "the breaks are where words start and end" (signs: List<Sign>) {
  reading = Reading.of_words("a" + signs.map(sign => Text(sign.typed)).join(""))
  for at in -2..reading.letters.size + 3 {
    expect reading.is_break(at) == reading.parts.any(word => word.start == at or word.end == at)
  }
}
