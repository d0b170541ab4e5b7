// The player's best results, and the stamps that they earn.
import json { Json }
import ./levels { Level }
import ./round { Round }

// The fewest winches in which each level has been finished, by its id. Only `record` can add one.
pub type Scores { pub readonly best: Map<Text, Int> = Map() }
pub Scores is Json

pub fn Scores.new() -> Scores { Scores {} }

// It takes the round itself, whose count only a winch can change, so no count can be made up.
pub fn Scores.record(edit self, level: Level, round: Round) {
  proved require round.is_over()

  // A best result only ever gets better, and no other level's is touched.
  claim @best.get(level.id) == min(round.winches, (old @best).get(level.id) else round.winches)
  claim every other: Text {
    other == level.id or @best.get(other) == (old @best).get(other)
  }

  @best[level.id] = min(round.winches, @best.get(level.id) else round.winches)
}

pub fn Scores.forget(edit self, level: Str) {
  claim @best.get(level) is none
  claim every other: Text { other == level or @best.get(other) == (old @best).get(other) }

  @best.retain((other, _) => other != level)
}

pub table Medal | title: Str | stars: Size {
  gold          | "Gold"     | 3
  silver        | "Silver"   | 2
  bronze        | "Bronze"   | 1
}

pub fn medal_for(winches: Int, par: Int) -> Medal {
  claim (result is :gold) == (winches <= par)

  if winches <= par { :gold } else if winches <= par + 2 { :silver } else { :bronze }
}

expect [4, 5, 6, 7].map(winches => medal_for(winches, 4)) == [:gold, :silver, :silver, :bronze]
