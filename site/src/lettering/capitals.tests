const alphabet = "ABCDEFGHIJKLMNOPQRSTUVWXYZ"

test "every capital reaches from the top line to the foot, and only J and Q hang below" {
  for letter in alphabet.chars {
    cuts = strokes(letter) else panic("there's no {letter}")
    levels = cuts.flat_map(stroke => stroke.outline()).map(point => point.y)
    expect -3.0 < (levels.min() else 50.0) <= 0.0
    expect 99.0 < (levels.max() else 50.0) < if letter is 'J' | 'Q' { 120.0 } else { 103.0 }
  }
}

test "each upright that's listed is really cut there, from top to foot" {
  for letter in alphabet.chars {
    (left, right) = uprights(letter)
    for x in [left, right].filter_map(upright => upright) {
      expect (strokes(letter) else []).any(stroke => {
        stroke.ribs.all(rib => rib.floor.x.is_near(F64(x), 0.01))
          and stroke.ribs.any(rib => rib.near.y < 0.01)
          and stroke.ribs.any(rib => rib.near.y > 99.99)
      })
    }
  }
}
