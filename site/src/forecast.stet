// What a winch would do, worked out before the player commits to it.
import ./grid { Cell }
import ./round { Round }
import ./sky { Pull, Refusal, Winch }

pub data Forecast { winch: Winch, pull: Pull, refusal: Refusal? }

// Returns none unless the carrier could try this winch from where she stands.
pub fn Forecast.of(round: Round, shorten: Size, lengthen: Size) -> Forecast? {
  // A preview never promises a winch that would be refused, or warns of one that wouldn't.
  claim (result is some(forecast) and forecast.refusal is none)
    == round.allows_winch(shorten, lengthen)

  // It has the islands where the winch itself would put them.
  claim if result is some(forecast) {
    forecast.pull == round.sky.pull(Winch { island: round.carrier, shorten, lengthen })
  }

  winch = Winch { island: round.carrier, shorten, lengthen }
  if not round.sky.can_rig(winch) { return none }

  var trial = copy round.sky, refusal: Refusal? = none
  trial.winch(winch) catch reason { refusal = reason }
  Forecast { winch, pull: round.sky.pull(winch), refusal }
}

// The square where it would go wrong.
pub fn Forecast.trouble(self, round: Round) -> Cell? {
  match try @refusal {
    :anchored(island) => round.sky.islands[island]
    :collision(cell) => cell
    :impossible => none
  }
}

// Every square where a winch would cause a collision, from any island that she can walk to.
pub fn collisions(round: Round) -> List<Cell> {
  (sky, routes) = (round.sky, round.routes())
  var cells = List<Cell>()
  for shorten, bridge in sky.bridges {
    for island in [bridge.first, bridge.last] {
      if routes[island] is none { continue }
      for lengthen in 0..sky.bridges.size {
        var trial = copy sky
        trial.winch(Winch { island, shorten, lengthen }) catch reason {
          if reason is :collision(cell) and not cells.has(cell) { cells.push(cell) }
        }
      }
    }
  }

  cells
}
