fn carved(typed: Str) -> Text { Phrase.read(typed).marks.map(mark => "{mark}").join("") }

expect carved("  Carpe \t diem ") == "CARPE·DIEM"
expect carved("Zoë Brontë") == "ZOE·BRONTE"
expect carved("Zoe\u{308}") == "ZOE"
expect carved("Søren Straße") == "SOREN·STRASSE"
expect carved("O’Neill & Co, 1927") == "O'NEILL·&·CO,·1927"

test "marks that can't be carved are left out, and listed once each" {
  expect carved("I 💚 moss 💚 (a lot)") == "I·MOSS·A·LOT"
  expect Phrase.read("I 💚 moss 💚 (a lot)").left_out == ['💚', '(', ')']
}

test "a phrase needs something to carve, and not too much" {
  expect Phrase.read(" · ") fails Problem.blank
  expect Phrase.read("石") fails Problem.unknown_marks
  expect carved("A".repeat(24)).size == 24
  expect Phrase.read("A".repeat(25)) fails Problem.too_long(25)
}

test "any phrase that's accepted can be carved, and reads back the same" (typed: Text) {
  phrase = Phrase.read(typed) catch _ { return }
  expect phrase.marks.all(can_carve)
  expect Phrase.read(phrase.text()).marks == phrase.marks
}

// What's typed, and what it should come to.
table Piece   | typed: Str | spelled: Str {
  capital     | "A"        | "A"
  accented    | "é"        | "E"
  sharp_s     | "ß"        | "SS"
  period      | "."        | "."
  space       | " "        | " "
  fixed_space | "\u{a0}"   | " "
  point       | "·"        | " "
  greek_point | "\u{387}"  | " "
  pointed_l   | "ŀ"        | "L "
  soft_hyphen | "\u{ad}"   | ""
  unknown     | "石"       | ""
}

test "every letter that's typed is kept in order, with one point between each two words" (
  pieces: List<Piece>,
) {
  typed = pieces.map(piece => piece.typed).join("")
  expected = pieces.map(piece => piece.spelled).join("").words().list().join(" ")
  if 1 <= expected.size <= 24 {
    expect carved(typed) == expected.replace(" ", "·") and Phrase.read(typed).text() == expected
  } else {
    expect Phrase.read(typed) fails _
  }
}
