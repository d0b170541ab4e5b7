// The rounds, in the order that they're played. chart.stet says how to read the drawings.
import ./chart
import ./places { Place }
import ./round { Round }

// The time of day, which sets the colors of the sky.
pub table Shift | title: Str {
  dawn          | "Dawn"
  noon          | "Noon"
  dusk          | "Dusk"
  night         | "Night"
}

// Scores are saved by `id`, so it mustn't change. `par` is the fewest winches that finish the
// round.
pub data Level {
  key id: Text,
  title: Text,
  shift: Shift,
  par: Int,
  stamp: Place,
  tip: Text,
  drawing: Text,
  bridges: Text,
}

pub fn Level.start(self) -> Round {
  chart.read(@drawing, @bridges) else panic("a level's chart has a mistake")
}

// Counting from 1. It's none for a daily round or a made one.
pub fn Level.number(self) -> Size? {
  levels.find_where(level => level.id == @id).map(index => index + 1)
}

pub fn Level.next(self) -> Level? { levels.get(try @number()) }

pub const levels: List<Level> = [
  Level {
    id: "first-post",
    title: "First Post",
    shift: :dawn,
    par: 1,
    stamp: :post_office,
    tip: "Deliver the letter and come home. Bridge B sags, so choose B to winch it in, then A to take its rope.",
    bridges: "gp2 pc3",
    drawing: """
      g . p . c
      """,
  },
  Level {
    id: "there-and-back",
    title: "There and Back",
    shift: :dawn,
    par: 2,
    stamp: :cottage,
    tip: "Every length that you winch in has to go somewhere, and you still have to get home.",
    bridges: "pc2 cw3",
    drawing: """
      p . c
      . . .
      . . w
      """,
  },
  Level {
    id: "round-the-bend",
    title: "Round the Bend",
    shift: :dawn,
    par: 1,
    stamp: :windmill,
    tip: "A bent bridge can't be walked either. Winch a taut one, and your island is hauled along it.",
    bridges: "wp2 pc3",
    drawing: """
      w . p .
      . . . .
      . . . c
      """,
  },
  Level {
    id: "in-tow",
    title: "In Tow",
    shift: :dawn,
    par: 2,
    stamp: :tent,
    tip: "A hauled island tows every island on a taut bridge behind it. Two can line up at once.",
    bridges: "pb3 po3 ot2",
    drawing: """
      . t
      o .
      . .
      . p
      . .
      . .
      . b
      """,
  },
  Level {
    id: "anchors-down",
    title: "Anchors Down",
    shift: :dawn,
    par: 2,
    stamp: :lighthouse,
    tip: "An anchored island never moves. Pay rope out to a bridge, and what's beyond it stays put.",
    bridges: "wc3 pc3 cl3",
    drawing: """
      p . . c . . l
      . W . . . . .
      """,
  },
  Level {
    id: "mind-the-rock",
    title: "Mind the Rock",
    shift: :noon,
    par: 3,
    stamp: :observatory,
    tip: "No island or bridge may run into a rock, or into another island or bridge.",
    bridges: "op3 tp3 cp3",
    drawing: """
      t . . p . . O
      . . # . . . .
      . . c . . . .
      """,
  },
  Level {
    id: "market-day",
    title: "Market Day",
    shift: :noon,
    par: 3,
    stamp: :bakery,
    tip: "A letter stays delivered, so a bridge only has to be right for a moment.",
    bridges: "pw2 pl2 pb3 ow2",
    drawing: """
      l . . . . .
      . p . w . o
      . . . . . .
      . . . . . .
      . B . . . .
      """,
  },
  Level {
    id: "ring-road",
    title: "Ring Road",
    shift: :noon,
    par: 3,
    stamp: :windmill,
    tip: "A ring has two ways home, and you only need one of them.",
    bridges: "wp4 lw2 wb2 pl2",
    drawing: """
      . . . . b
      . . . w .
      P . l . .
      """,
  },
  Level {
    id: "the-ferry",
    title: "The Ferry",
    shift: :noon,
    par: 4,
    stamp: :cottage,
    tip: "An island hauled one way can be hauled back by another bridge.",
    bridges: "cp4 wp4 lc2 lp2",
    drawing: """
      # . . . w
      . . . . .
      . l . p .
      C . . . .
      """,
  },
  Level {
    id: "crosswinds",
    title: "Crosswinds",
    shift: :noon,
    par: 4,
    stamp: :tent,
    tip: "Which end you winch from decides which island moves.",
    bridges: "po2 tp4 cp3 wc2",
    drawing: """
      . . . . t
      . # . . .
      o . p . .
      . . . . c
      . . . . W
      """,
  },
  Level {
    id: "the-long-way",
    title: "The Long Way",
    shift: :dusk,
    par: 4,
    stamp: :grove,
    tip: "Nobody lives in the Grove, but its bridge is still something to pull on.",
    bridges: "pb3 bo3 bg4 tp2",
    drawing: """
      . . T
      . p #
      . . .
      . . .
      . b .
      g . o
      """,
  },
  Level {
    id: "the-narrows",
    title: "The Narrows",
    shift: :dusk,
    par: 5,
    stamp: :observatory,
    tip: "Nothing is anchored here. It's the rocks that hold you back.",
    bridges: "pl4 pb2 bo2 pt2",
    drawing: """
      . . t . l
      . . . . .
      # . p . .
      . b . o #
      """,
  },
  Level {
    id: "wagon-train",
    title: "Wagon Train",
    shift: :dusk,
    par: 5,
    stamp: :windmill,
    tip: "One good haul can move half of the village.",
    bridges: "pb1 bo2 tp2 oc3 wt3 ow3",
    drawing: """
      . t . p . #
      W . . b . .
      . . o . . .
      . . . . c .
      """,
  },
  Level {
    id: "close-quarters",
    title: "Close Quarters",
    shift: :dusk,
    par: 6,
    stamp: :spring,
    tip: "Few winches are allowed here. Look for the ones that are.",
    bridges: "pt3 ts4 cp3 sw2 pw1",
    drawing: """
      . C .
      # . .
      . . .
      . p w
      . S .
      t . .
      """,
  },
  Level {
    id: "lamplighter",
    title: "Lamplighter",
    shift: :dusk,
    par: 6,
    stamp: :lighthouse,
    tip: "Slack that you leave now is room to move later.",
    bridges: "pl2 pb3 po3 bt3 lc2",
    drawing: """
      . . C . .
      # . . . .
      . . l b t
      . . . . .
      . . p . .
      o . . . .
      """,
  },
  Level {
    id: "night-mail",
    title: "Night Mail",
    shift: :night,
    par: 7,
    stamp: :post_office,
    tip: "There's just one way to do this in seven.",
    bridges: "pc2 cw2 cg4 wl4 pb2",
    drawing: """
      . . # .
      . . . l
      G . w .
      . . c #
      . p . .
      B . . .
      """,
  },
  Level {
    id: "two-moorings",
    title: "Two Moorings",
    shift: :night,
    par: 7,
    stamp: :meadow,
    tip: "Spare rope has to be kept somewhere. Find a bridge that you'll never walk.",
    bridges: "wp3 lp4 om4 bl2 ow3",
    drawing: """
      . . . o
      . # . .
      p . w .
      . . l M
      . . . .
      . . B #
      """,
  },
  Level {
    id: "cats-cradle",
    title: "Cat's Cradle",
    shift: :night,
    par: 8,
    stamp: :spring,
    tip: "There are only three letters. How hard can it be?",
    bridges: "wp2 pm2 lm3 ls2 pb1 bl3",
    drawing: """
      . . W . .
      . . b p m
      . . l . .
      . . . . #
      # . s . .
      """,
  },
  Level {
    id: "graveyard-shift",
    title: "Graveyard Shift",
    shift: :night,
    par: 8,
    stamp: :observatory,
    tip: "Everyone is waiting up for a letter tonight.",
    bridges: "wp1 lp3 bl2 ob2 tw1 cb4",
    drawing: """
      . . . # .
      . . . . .
      w p . . c
      T . l . .
      . # . b o
      """,
  },
  Level {
    id: "last-collection",
    title: "Last Collection",
    shift: :night,
    par: 9,
    stamp: :lighthouse,
    tip: "This one takes all that you know. Safe home.",
    bridges: "po1 pt2 co1 ow4 lc1 bo2 tc2",
    drawing: """
      . . . w
      # . b .
      . p o .
      t . c .
      . . L .
      . . # .
      """,
  },
]
