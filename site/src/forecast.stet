// What a winch would do, worked out before the player commits to it.
import ./grid { Cell }
import ./round { Round }
import ./sky { Pull, Refusal, Winch }

pub data Forecast { winch: Winch, pull: Pull, refusal: Refusal? }

// Returns none unless the carrier could try this winch from where she stands.
pub fn Forecast.of(round: Round, shorten: Size, lengthen: Size) -> Forecast? {
  winch = Winch { island: round.carrier, shorten, lengthen }
  if not round.sky.can_rig(winch) { return none }

  var trial = copy round.sky, refusal: Refusal? = none
  trial.winch(winch) catch reason { refusal = reason }
  Forecast { winch, pull: round.sky.pull(winch), refusal }
}

// The square where it would go wrong.
pub fn Forecast.trouble(self, round: Round) -> Cell? {
  match try @refusal {
    :anchored(island) => round.sky.islands[island]
    :collision(cell) => cell
    :impossible => none
  }
}
