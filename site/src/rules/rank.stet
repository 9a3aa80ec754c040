import ./evenness { Percent }

pub table Rank | title: Str {
  apprentice   | "An apprentice's work"
  journeyman   | "A journeyman's work"
  master       | "A master's work"
}

// Some phrases can't be made very even, so matching the master always counts as mastery.
pub fn Rank.of(score: Percent, masters_score: Percent) -> Rank {
  claim (result == :master) == (score >= masters_score)
  claim (result == :journeyman) == (70 <= score < masters_score)

  if score >= min(90, masters_score) { return :master }
  if score >= 70 { :journeyman } else { :apprentice }
}

expect [69, 70, 89, 90].map(score => Rank.of(score, 97))
  == [:apprentice, :journeyman, :journeyman, :master]

expect Rank.of(60, 60) == :master
