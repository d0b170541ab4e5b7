// The drawing of a bridge. It takes its color from an element round it.
import ./figures
import ./ropework { Ropework }

pub view Deck(shape: Ropework, is_walkable: Bool) {
  <g class="deck" class.walkable={is_walkable}>
    <path class="cords" d={shape.cords()}/>
    <path class="planks" d={shape.planks()}/>
    <path class="rails" d={shape.rails()}/>
    <path class="posts" d={shape.posts()}/>
  </g>
  if shape.bend() > 0.0 {
    <g class="corner" transform={shape.corner().translation()} opacity={shape.bend()}>
      <figures.Balloon/>
    </g>
  }
}
