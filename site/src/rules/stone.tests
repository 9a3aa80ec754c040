import ../fixtures { letter_at }

// An I reaches 14 to each side of its middle.
test "a line that touches both margins fits, and one that's a millimeter over either doesn't" {
  stone = Stone { width: 100, overhang: 50 }
  expect stone.fits([letter_at('I', 14), letter_at('I', 86)])
  expect not stone.fits([letter_at('I', 13), letter_at('I', 86)])
  expect not stone.fits([letter_at('I', 14), letter_at('I', 87)])
}
