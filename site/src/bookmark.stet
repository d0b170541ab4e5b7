// Where the player has got to in each level. Levels are known by their ids.
import json { Json }
import ./journal { Move }

// `level` was the last to be played, and `set_aside` has the others that were left under way.
pub data Bookmark {
  level: Text = "",
  moves: List<Move> = [],
  set_aside: Map<Text, List<Move>> = Map(),
}

Bookmark is Json

pub fn Bookmark.moves_in(self, level: Str) -> List<Move> {
  if level == @level { @moves } else { @set_aside.get(level) else [] }
}

// The levels that have a saved move.
pub fn Bookmark.begun(self) -> List<Text> {
  claim every level: Text { result.has(level) == not @moves_in(level).is_empty() }

  others = @set_aside.keys().filter(other => other != @level)
  (others + [@level]).filter(level => not @moves_in(level).is_empty())
}

pub fn Bookmark.keep(edit self, level: Str, moves: [Move]) {
  claim @level == level and @moves_in(level) == moves

  // Playing one level never loses the moves of another.
  claim every other: Text {
    other == level or @moves_in(other) == (old self).moves_in(other)
  }

  @set_aside[@level] = @moves
  @set_aside.retain((other, kept) => other != level and not kept.is_empty())
  @level = level
  @moves = moves
}

pub fn Bookmark.forget(edit self, level: Str) {
  claim @moves_in(level).is_empty() and @level == old @level
  claim every other: Text {
    other == level or @moves_in(other) == (old self).moves_in(other)
  }

  @set_aside.retain((other, _) => other != level)
  if level == @level { @moves = [] }
}
