import ./fixtures { after, spaced }
import ./rules/moves { Move }

test "the story names the widest and the tightest of the gaps that come to harm" {
  // BE and EF are widened, and HK and KL are narrowed, the second of each by more.
  slides: List<Move> = [
    :slide_rest(0, 100), :slide_rest(1, 60), :slide_rest(2, 150), :slide_rest(6, -50),
    :slide_rest(7, -120),
  ]
  line = after(spaced("BEFPRHKL", 200), slides)
  survey = Survey.of([line])
  expect caption(60, [line], survey).contains("tight gap between K and L")
  expect caption(90, [line], survey).contains("wide gap between E and F")
}
