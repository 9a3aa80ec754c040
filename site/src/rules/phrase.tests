fn carved(typed: Str) -> Text {
  Phrase.read(typed).lines.map(marks => marks.map(mark => "{mark}").join("")).join("/")
}

expect carved("  Carpe \t diem ") == "CARPE·DIEM"
expect carved("Zoë Brontë") == "ZOE·BRONTE"
expect carved("Zoe\u{308}") == "ZOE"
expect carved("Søren Straße") == "SOREN·STRASSE"
expect carved("O’Neill & Co, 1927") == "O'NEILL·&·CO,·1927"
expect carved("Łukasz Đorđe Þór") == "LUKASZ·DORDE·THOR"
expect carved("Cæsar Œuvre 1931–2019") == "CAESAR·OEUVRE·1931-2019"

test "a name in Latin letters loses none of them" {
  (typed, expected) = each(
    ("Əliyev Ħamrun", "ALIYEV·HAMRUN"),
    ("Kwabɛna Ɔsei", "KWABENA·OSEI"),
    ("Ŋor Ɗanjuma", "NGOR·DANJUMA"),
  )
  expect carved(typed) == expected and Phrase.read(typed).apology() is none
}

test "an eng counts as two letters" {
  expect carved("ŋ".repeat(12)) == "NG".repeat(12)
  expect Phrase.read("ŋ".repeat(13)) fails Problem.too_long(1, 26)
}

test "other alphabets are named and left out, even where they look like a stand-in" {
  expect carved("Иван 1931") == "1931" and Phrase.read("Иван 1931").left_out == ['И', 'в', 'а', 'н']
  expect Phrase.read("A\u{4d8}\u{3b5}").left_out == ['\u{4d8}', '\u{3b5}']
}

test "marks that can't be carved are left out, and listed once each" {
  expect carved("I 💚 moss 💚 (a lot)") == "I·MOSS·A·LOT"
  expect Phrase.read("I 💚 moss 💚 (a lot)").left_out == ['💚', '(', ')']
}

test "a phrase needs something to carve, and not too much" {
  expect Phrase.read(" · ") fails Problem.blank
  expect Phrase.read("石") fails Problem.unknown_marks
  expect carved("A".repeat(24)).size == 24
  expect Phrase.read("A".repeat(25)) fails Problem.too_long(1, 25)
}

test "any phrase that's accepted can be carved, and reads back the same" (typed: Text) {
  phrase = Phrase.read(typed) catch _ { return }
  expect phrase.lines.flatten().all(can_carve)
  expect Phrase.read(phrase.text()).lines == phrase.lines
}

// What's typed, and what it should come to.
table Piece   | typed: Str | spelled: Str {
  capital     | "A"        | "A"
  accented    | "é"        | "E"
  sharp_s     | "ß"        | "SS"
  period      | "."        | "."
  space       | " "        | " "
  fixed_space | "\u{a0}"   | " "
  point       | "·"        | " "
  greek_point | "\u{387}"  | " "
  pointed_l   | "ŀ"        | "L "
  soft_hyphen | "\u{ad}"   | ""
  unknown     | "石"       | ""
}

test "every letter that's typed is kept in order, with one point between each two words" (
  pieces: List<Piece>,
) {
  typed = pieces.map(piece => piece.typed).join("")
  expected = pieces.map(piece => piece.spelled).join("").words().list().join(" ")
  if 1 <= expected.size <= 24 {
    expect carved(typed) == expected.replace(" ", "·") and Phrase.read(typed).text() == expected
  } else {
    expect Phrase.read(typed) fails _
  }
}

// README.md's stand-ins, written out apart from the code: what may be typed, and what it comes to.
const stand_ins: List<(Text, Text)> = [
  ("Ææ", "AE"),
  ("Əə", "A"),
  ("Ɓɓ", "B"),
  ("ĐđÐðƊɗ", "D"),
  ("Ɛɛ", "E"),
  ("Ħħ", "H"),
  ("Ƙƙ", "K"),
  ("Łł", "L"),
  ("Ŋŋ", "NG"),
  ("ØøƆɔ", "O"),
  ("Œœ", "OE"),
  ("ẞß", "SS"),
  ("Ŧŧ", "T"),
  ("Þþ", "TH"),
  ("Ƴƴ", "Y"),
  ("’‘ʼʻ", "'"),
  ("–—‐", "-"),
]

// Each character that has a design or a stand-in, with what's carved for it.
fn carvable() -> List<(Text, Text)> {
  designed = "ABCDEFGHIJKLMNOPQRSTUVWXYZ0123456789&.,':-!?".chars.list()
  rows = designed.map(mark => ("{mark}" + "{mark}".lower_ascii(), "{mark}")) + stand_ins
  rows.flat_map(row => row.0.chars.list().map(c => ("{c}", row.1)))
}

test "each design and stand-in is carved as it's listed, in both cases and with any accents" {
  for (typed, spelled) in carvable() {
    for accents in ["", "\u{301}", "\u{304}", "\u{323}\u{303}\u{30c}"] {
      for name in ["x{typed}{accents}z", unicode.nfc("x{typed}{accents}z")] {
        expect carved(name) == "X{spelled}Z" and Phrase.read(name).left_out == []
      }
    }
  }
}

test "no character has a stand-in that isn't listed" {
  for code in 0..=0x10ffff {
    c = Char.of(code) else continue
    if stand_in(c) is some(spelled) { expect carvable().has(("{c}", spelled)) }
  }
}

test "any name of designs and stand-ins is carved whole and in order, or refused for its length" (
  first: u16,
  rest: List<u16>,
) {
  all = carvable()
  picks = ([first] + rest).map(pick => all[all.size - 1 - Int(pick) % all.size])
  (typed, expected) = (picks.map(pick => pick.0).join(""), picks.map(pick => pick.1).join(""))
  if expected.size <= 24 {
    expect carved(typed) == expected
  } else {
    expect Phrase.read(typed) fails Problem.too_long(1, expected.size)
  }
}

test "a slash starts a new line, and a line with nothing to carve is dropped" {
  expect carved("Margaret Hill / 1931-2019 / Rest in peace")
    == "MARGARET·HILL/1931-2019/REST·IN·PEACE"
  expect carved(" / ann//tom / ") == "ANN/TOM" and carved("Cornelia /") == "CORNELIA"
  expect carved("Ann / 石 / Tom") == "ANN/TOM" and Phrase.read("Ann / 石 / Tom").left_out == ['石']
  expect Phrase.read("/ /") fails Problem.blank
  expect Phrase.read("/石/") fails Problem.unknown_marks
}

test "a stone takes three lines of 24, and a longer one is refused by its number" {
  (full, over) = ("A".repeat(24), "A".repeat(25))
  expect carved("{full} / {full} / {full}") == "{full}/{full}/{full}"
  expect Phrase.read("A/B/C/D") fails Problem.too_many_lines(4)
  expect Phrase.read("Ann / {over}") fails Problem.too_long(2, 25)
  expect Phrase.read("/ Ann // {over} / {over}") fails Problem.too_long(2, 25)
}

test "each line is read as it would be alone, and the whole reads back the same" (
  pieces: List<List<Piece>>,
) {
  typed = pieces.map(line => line.map(piece => piece.typed).join("")).join("/")
  expected = pieces
    .map(line => line.map(piece => piece.spelled).join("").words().list().join(" "))
    .filter(line => not line.is_empty())
  if 1 <= expected.size <= 3 and expected.all(line => line.size <= 24) {
    title = Phrase.read(typed).text()
    expect title == expected.join(" / ") and Phrase.read(title).lines == Phrase.read(typed).lines
  } else {
    expect Phrase.read(typed) fails _
  }
}
