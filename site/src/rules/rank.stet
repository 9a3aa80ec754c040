import ./evenness { Percent }

pub table Rank | title: Str {
  apprentice   | "An apprentice's work"
  journeyman   | "A journeyman's work"
  master       | "A master's work"
}

pub const journeymans_score = 70

// Some phrases can't be made very even, so matching the master always counts as mastery.
pub fn Rank.of(score: Percent, masters_score: Percent) -> Rank {
  claim (result == :master) == (score >= masters_score)
  claim (result == :journeyman) == (70 <= score < masters_score)

  if score >= masters_score { return :master }
  if score >= journeymans_score { :journeyman } else { :apprentice }
}

expect [69, 70, 96, 97].map(score => Rank.of(score, 97))
  == [:apprentice, :journeyman, :journeyman, :master]

expect Rank.of(60, 60) == :master
