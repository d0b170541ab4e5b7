// What a winch would do, worked out before the player commits to it.
import ./grid { Cell }
import ./round { Round }
import ./sky { Pull, Refusal, Winch }

pub data Forecast { winch: Winch, pull: Pull, refusal: Refusal? }

// Returns none unless the carrier could try this winch from where she stands.
pub fn Forecast.of(round: Round, shorten: Size, lengthen: Size) -> Forecast? {
  // A preview never promises a winch that would be refused, or warns of one that wouldn't.
  claim (result is some(forecast) and forecast.refusal is none)
    == round.allows_winch(shorten, lengthen)

  // It has the islands where the winch itself would put them.
  claim if result is some(forecast) {
    forecast.pull == round.sky.pull(Winch { island: round.carrier, shorten, lengthen })
  }

  winch = Winch { island: round.carrier, shorten, lengthen }
  if not round.sky.can_rig(winch) { return none }

  var trial = copy round.sky, refusal: Refusal? = none
  trial.winch(winch) catch reason { refusal = reason }
  Forecast { winch, pull: round.sky.pull(winch), refusal }
}

// The square where it would go wrong.
pub fn Forecast.trouble(self, round: Round) -> Cell? {
  match try @refusal {
    :anchored(island) => round.sky.islands[island]
    :collision(cell) => cell
    :impossible => none
  }
}
