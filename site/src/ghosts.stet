// Outlines over the picture, which show what the winch that's being set up would do.
import ./forecast { Forecast }
import ./grid { Cell, Heading }
import ./perspective { Lens }
import ./play
import ./ropework { Ropework }

pub view Ghosts(lens: Lens) {
  sky = play.round.sky
  held = play.held else return

  <g class="ghosts" aria-hidden="true">
    if play.forecast is some(outlook) {
      <Outlook outlook={outlook} lens={lens}/>
    } else if sky.slack(held) == 0 {
      heading = sky.bridges[held].heading_from(play.round.carrier, sky.islands)
      <Arrow from={sky.islands[play.round.carrier]} heading={heading} lens={lens}/>
    }
  </g>
}

view Outlook(outlook: Forecast, lens: Lens) {
  pull = outlook.pull

  <g class.refused={outlook.refusal is not none}>
    for i, bridge in pull.bridges key i {
      if not (pull.moving[bridge.first] or pull.moving[bridge.last])
          or bridge.span(pull.islands) == 0 {
        continue
      }
      shape = Ropework.of(bridge, pull.islands, lens)
      <path class="casing" d={shape.middle_line()}/>
      <path class="ghost-bridge rope-{i}" d={shape.middle_line()}/>
    }
    for i, cell in pull.islands key i {
      if not pull.moving[i] { continue }
      <ellipse class="ghost-island" rx="48" ry="27" transform={lens.middle_of(cell).translation()}/>
      <Arrow from={play.round.sky.islands[i]} heading={pull.heading} lens={lens}/>
    }
  </g>
}

// It marks where a refused winch goes wrong.
pub view Cross(lens: Lens) {
  cell = play.forecast?.trouble(play.round) else return

  <g
    class="ghosts refused trouble"
    transform={lens.middle_of(cell).translation()}
    aria-hidden="true"
  >
    <circle r="17"/>
    <path d="M-7 -7L7 7M-7 7L7 -7"/>
  </g>
}

// It ends on the square that the island would move to.
view Arrow(from: Cell, heading: Heading, lens: Lens) {
  (tail, tip) = (lens.middle_of(from), lens.middle_of(from.next(heading)))
  degrees = (tip.y - tail.y).atan2(tip.x - tail.x).to_degrees()

  <g transform="{tip.translation()} rotate({degrees.to_fixed(1)})">
    <path class="arrow" d="M-34 -5H-8V-13L10 0L-8 13V5H-34Z"/>
  </g>
}
