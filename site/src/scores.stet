// The player's best results, and the stamps that they earn.
import json { Json }

// The fewest winches in which each level has been finished, by its id.
pub data Scores { best: Map<Text, Int> = Map() }
Scores is Json

pub fn Scores.record(edit self, level: Str, winches: Int) {
  // A best result only ever gets better, and no other level's is touched.
  claim @best.get(level) == min(winches, (old @best).get(level) else winches)
  claim every other: Text { other == level or @best.get(other) == (old @best).get(other) }

  @best[level] = min(winches, @best.get(level) else winches)
}

pub table Medal | title: Str | stars: Size {
  gold          | "Gold"     | 3
  silver        | "Silver"   | 2
  bronze        | "Bronze"   | 1
}

pub fn medal_for(winches: Int, par: Int) -> Medal {
  claim (result is :gold) == (winches <= par)

  if winches <= par { :gold } else if winches <= par + 2 { :silver } else { :bronze }
}

expect [4, 5, 6, 7].map(winches => medal_for(winches, 4)) == [:gold, :silver, :silver, :bronze]
