// The picture of a round.
import ./buildings { Building }
import ./deck { Deck }
import ./figures
import ./ghosts { Cross, Ghosts }
import ./hints
import ./motion
import ./perspective { Lens, Point, Spot, path_through }
import ./play
import ./round { Round }
import ./scene { Scene }
import ./signage { BadgeSize, Name }
import ./words

// The layers go from back to front. No building hides a bridge's badge, nothing of a bridge can
// hide a name or a letter or take its click, and nothing at all hides the red cross.
pub view Board(round: Round, scene: Scene, faces_left: Bool) {
  <svg
    class="board"
    class.compact={scene.is_compact}
    viewBox={scene.frame.view_box()}
    role="group"
    aria-label="The islands"
  >
    <Lanes lens={scene.lens} middle={scene.frame.middle()}/>
    for i, rock in round.sky.rocks key i {
      <g transform={scene.lens.middle_of(rock).translation()}><figures.Rock/></g>
    }
    for i, point in scene.islands key i {
      <Ground round={round} island={i} at={point}/>
    }
    for i, shape in scene.bridges key i {
      <Handle bridge={i} class="bridge">
        <path class="halo" d={shape.middle_line()}/>
        <Deck shape={shape} is_walkable={round.sky.is_walkable(i)}/>
      </Handle>
    }
    for i, point in scene.islands key i {
      <Scenery round={round} island={i} at={point}/>
    }
    if motion.is_still { <Ghosts lens={scene.lens}/> }
    for i in 0..scene.bridges.size {
      <Badge
        bridge={i}
        at={scene.badge_point(i)}
        size={scene.signage.badge_size}
        length={round.sky.bridges[i].length}
        slack={round.sky.slack(i)}
      />
    }
    for i, point in scene.islands key i {
      <Signs round={round} island={i} at={point} name={scene.signage.names[i]} lens={scene.lens}/>
    }
    if motion.is_still and hints.pointer() is some(target) {
      <Pointer target={target} scene={scene}/>
    }
    <Carrier at={scene.carrier} faces_left={faces_left}/>
    if motion.is_still { <Cross lens={scene.lens}/> }
  </svg>
}

view Pointer(target: hints.Target, scene: Scene) {
  at = match target {
    :island(island) => scene.islands[island].raised(58.0)
    :bridge(bridge) =>
      scene.badge_point(bridge).raised(max(20.0, 3.0 + 11.0 * scene.signage.badge_size.zoom))
  }

  <g class="pointer" transform={at.translation()}><figures.Signpost/></g>
}

// She stands in front of the door, and steps back onto the middle of a bridge to cross it.
view Carrier(at: Point, faces_left: Bool) {
  from_middle = if motion.is_walking { (2.0 * motion.progress - 1.0).powi(4) } else { 1.0 }

  <g class="carrier" transform={at.raised(-15.0 * from_middle).translation()}>
    if motion.is_winching or (play.held is not none and motion.is_still) {
      <figures.Crank is_turning={motion.is_winching}/>
    }
    <figures.Carrier is_walking={motion.is_walking} faces_left={faces_left}/>
  </g>
}

// The rows and columns that islands move along, fading toward the edges.
view Lanes(lens: Lens, middle: Point) {
  <radialGradient
    id="fade"
    gradientUnits="userSpaceOnUse"
    r="620"
    gradientTransform="{middle.translation()} scale(1.1 0.75)"
    cx="0"
    cy="0"
  >
    <stop offset="0.35" stop-color="var(--lane)"/>
    <stop offset="1" stop-color="var(--lane)" stop-opacity="0"/>
  </radialGradient>
  <path class="lanes" d={lane_lines(lens)} stroke="url(#fade)"/>
}

fn lane_lines(lens: Lens) -> Text {
  (low, high) = (-12.0, 18.0)
  var path = ""
  for line in -12..=18 {
    at = F64(line)
    path.add(path_through([
      lens.point(Spot { x: at, y: low }),
      lens.point(Spot { x: at, y: high }),
    ]))
    path.add(path_through([
      lens.point(Spot { x: low, y: at }),
      lens.point(Spot { x: high, y: at }),
    ]))
  }

  path
}

// The part of an island that lies under the bridges.
view Ground(round: Round, island: Size, at: Point) {
  <g
    class="island"
    transform={at.translation()}
    role="presentation"
    aria-hidden="true"
    on.click={play.visit(island)}
  >
    // This takes the clicks that just miss the island's building or its letter.
    <rect class="target" x="-40" y="-92" width="80" height="148" rx="30"/>
    <figures.Ground is_anchored={round.sky.anchors.has(island)}/>
    <Ring/>
  </g>
}

// The part that's drawn over them. It takes its own clicks, or they'd go to a bridge behind it.
view Scenery(round: Round, island: Size, at: Point) {
  place = round.places[island]

  <g
    class="scenery"
    transform={at.translation()}
    role="button"
    tabindex="0"
    aria-label="Walk to {words.island_name(round, island)}"
    aria-description={words.island_summary(round, island)}
    on.click={play.visit(island)}
    on.keydown.enter={play.visit(island)}
    on.keydown.space.prevent={play.visit(island)}
  >
    // This fills the gaps in the middle of a drawing, and stops short of where bridges are tied.
    <circle class="target" r="26"/>
    <Ring/>
    if round.sky.anchors.has(island) { <figures.Anchor/> }
    <Building place={place}/>
    if place.gets_mail and not round.waiting.has(island) { <figures.Thanks/> }
  </g>
}

// Its name, and any letter that it's waiting for.
view Signs(round: Round, island: Size, at: Point, name: Name, lens: Lens) {
  <g
    class="scenery"
    transform={at.translation()}
    role="presentation"
    aria-hidden="true"
    on.click={play.visit(island)}
  >
    <Ring/>
    <text
      class="name"
      x={name.shift}
      y={name.baseline()}
      font-size={name.size}
      textLength={name.width()}
      lengthAdjust="spacingAndGlyphs"
    >
      {name.place.title}
    </text>
    if round.waiting.has(island) { <figures.LetterBubble at={signage.letter_point(lens)}/> }
  </g>
}

// It shows while the pointer or the focus is on an island.
view Ring() {
  <ellipse class="ring" cy="2" rx="52" ry="32"/>
}

view Badge(bridge: Size, at: Point, size: BadgeSize, length: Int, slack: Int) {
  <Handle
    bridge={bridge}
    class="bridge-badge"
    transform="{at.raised(3.0).translation()} scale({size.zoom})"
  >
    <rect class="card" x="-21" y="-11" width="42" height="22" rx="11"/>
    <circle cx="-10" r="11"/>
    <text class="initial" x="-10" y="0.354em" font-size={size.initial}>
      {words.letter_of(bridge)}
    </text>
    <text class="length" x="10" y="4.6">"{length}"</text>
    if slack > 0 { <text class="name slack" y="24">"{slack} slack"</text> }
  </Handle>
}

// A part of a bridge that the pointer can choose. The rope bar has a button for each bridge, which
// serves the keyboard and screen readers.
view Handle(bridge: Size, children: view(), ...g) {
  <g
    class="rope-{bridge}"
    class.held={play.held == some(bridge)}
    class.barred={play.is_barred(bridge)}
    role="presentation"
    aria-hidden="true"
    on.click={play.choose(bridge)}
    on.pointerenter={play.aim(bridge)}
    on.pointerleave={play.aim(none)}
    ...
  >
    children()
  </g>
}
