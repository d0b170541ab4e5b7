// The picture of the draft, on its grid.
import ./buildings { Building }
import ./deck { Deck }
import ./draft { side }
import ./drafting
import ./figures
import ./grid { Cell }
import ./handiwork
import ./perspective { Lens, Spot, path_through }
import ./ropework { Ropework }
import ./words

const lens = Lens.bench

pub view Workbench() {
  (sky, places) = (drafting.current.sky, drafting.current.places)
  shapes = sky.bridges.map(bridge => Ropework.of(bridge, sky.islands, lens))

  <svg class="workbench" viewBox="-540 -78 1080 996" role="group" aria-label="The grid">
    for i in 0..side * side { <Square cell={Cell { x: i % side, y: i / side }}/> }
    <g class="drawing" aria-hidden="true">
      for i in 0..side {
        for spot in [Spot { x: F64(i), y: -0.8 }, Spot { x: -0.8, y: F64(i) }] key spot.x < spot.y {
          <text class="ruler" y="10" transform={lens.point(spot).translation()}>"{i + 1}"</text>
        }
      }
      for i, rock in sky.rocks key i { <At cell={rock}><figures.Rock/></At> }
      for i, cell in sky.islands key i {
        <At cell={cell}><figures.Ground is_anchored={sky.anchors.has(Size(i))}/></At>
      }
      for i, shape in shapes key i {
        <g class="rope-{i}">
          if handiwork.mode == :adjusting(i) { <path class="halo" d={shape.middle_line()}/> }
          <Deck shape={shape} is_walkable={sky.is_walkable(i)}/>
        </g>
      }
      for i, cell in sky.islands key i {
        <At cell={cell}>
          if sky.anchors.has(Size(i)) { <figures.Anchor/> }
          <Building place={places[i]}/>
        </At>
      }
      <path class="cursor" d={outline_of(handiwork.cursor)}/>
      for i, cell in sky.islands key i {
        <At cell={cell}><text class="name" y="19">{places[i].title}</text></At>
      }
      for i, shape in shapes key i {
        <g class="rope-{i}" transform={shape.badge_point(shape.perches()[0]).translation()}>
          <circle class="tag" r="0.75em"/>
          <text class="initial" y="0.35em">{words.letter_of(i)}</text>
        </g>
      }
    </g>
  </svg>
}

view At(cell: Cell, children: view()) {
  <g transform={lens.middle_of(cell).translation()}>children()</g>
}

// Tab stops only at the chosen square, and the focus follows the choice.
view Square(cell: Cell) {
  is_chosen = handiwork.cursor == cell

  <path
    class="square"
    class.origin={handiwork.mode == :moving(cell) or handiwork.mode == :tying(cell)}
    d={outline_of(cell)}
    id="square-{cell.x}-{cell.y}"
    role="button"
    tabindex={if is_chosen { 0 } else { -1 }}
    autofocus={is_chosen}
    aria-label={words.square_name(cell)}
    aria-description={handiwork.thing_at(cell)
      .map(thing => words.thing_name(thing, drafting.current.places))}
    aria-current={if is_chosen { "true" }}
    on.click={handiwork.choose(cell)}
    on.keydown.enter.prevent={choose_by_key(cell)}
    on.keydown.space.prevent={choose_by_key(cell)}
  />
}

// Unless that ends a move or a tie, the focus goes on to what can be done there.
fn choose_by_key(cell: Cell) {
  was_waiting = handiwork.mode is :moving(_) | :tying(_)
  handiwork.choose(cell)
  if not was_waiting { Window.focus_match(".actions button", 0) }
}

fn outline_of(cell: Cell) -> Text {
  corners = [(-0.5, -0.5), (0.5, -0.5), (0.5, 0.5), (-0.5, 0.5)]
  path_through(corners.map(((x, y)) => lens.point(Spot { x: F64(cell.x) + x, y: F64(cell.y) + y })))
    + "Z"
}
