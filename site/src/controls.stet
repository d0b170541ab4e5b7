// The workshop's card, which says what's chosen and offers what can be done to it.
import icons { Icon }
import ./buildings { Building }
import ./draft { Edit, Thing }
import ./drafting
import ./figures
import ./handiwork
import ./places { Place }
import ./words

pub view Controls() {
  <footer class="paper airmail controls">
    <p role="status" class.complaint={handiwork.complaint is not none}>{guidance()}</p>
    <Bridges/>
    <div class="actions" role="group" aria-label="Edits">
      match handiwork.mode {
        :choosing => <SquareActions/>
        :moving(_) | :tying(_) => <button on.click={handiwork.begin_on_grid(:choosing)}>
          "Cancel"
        </button>
        :adjusting(bridge) => <BridgeActions bridge={bridge}/>
      }
    </div>
  </footer>
}

fn guidance() -> Text {
  if handiwork.complaint is some(complaint) { return complaint }
  (sky, places) = (drafting.current.sky, drafting.current.places)
  square = words.square_name(handiwork.cursor)
  match handiwork.mode {
    :moving(_) => "Choose the square to move it to."
    :tying(_) => "Choose the island to tie it to."
    :adjusting(bridge) => "{words.letter_of(bridge)}, {words.bridge_facts(sky, places, bridge)}."
    :choosing => match handiwork.thing_at(handiwork.cursor) {
      none => "{square}. Put something here, or choose another square."
      some(:bridge(bridge)) =>
        "{square}: bridge {words.letter_of(bridge)}. Choose its letter below to change it."
      some(thing) => "{square}: {words.thing_name(thing, places)}."
    }
  }
}

view SquareActions() {
  cell = handiwork.cursor

  match handiwork.thing_at(cell) {
    some(:island(island)) => {
      <button on.click={handiwork.begin_on_grid(:tying(cell))}>
        <Icon name={icons.cable}/>"Tie"
      </button>
      <button on.click={handiwork.begin_on_grid(:moving(cell))}>
        <Icon name={icons.move}/>"Move"
      </button>
      <Action
        change={:toggle_anchor(island)}
        aria-pressed={drafting.current.sky.anchors.has(island)}
      >
        <Icon name={icons.anchor}/>"Anchor"
      </Action>
      <Remove thing={:island(island)}/>
    }
    some(:rock(rock)) => {
      <button on.click={handiwork.begin_on_grid(:moving(cell))}>
        <Icon name={icons.move}/>"Move"
      </button>
      <Remove thing={:rock(rock)}/>
    }
    some(:bridge(_)) | none => {
      for place in Place.all {
        <Action
          change={:add_island(place, cell)}
          class="choice"
          class.used={drafting.current.places.has(place)}
        >
          <svg viewBox="-36 -68 72 76" aria-hidden="true"><Building place={place}/></svg>
          {place.title}
        </Action>
      }
      <Action change={:add_rock(cell)} class="choice">
        <svg viewBox="-45 -50 90 96" aria-hidden="true"><figures.Rock/></svg>
        "Rock"
      </Action>
    }
  }
}

view BridgeActions(bridge: Size) {
  length = drafting.current.sky.bridges[bridge].length

  <Action change={:set_length(bridge, length - 1)}><Icon name={icons.minus}/>"Shorter"</Action>
  <Action change={:set_length(bridge, length + 1)}><Icon name={icons.plus}/>"Longer"</Action>
  <Action change={:swap_ends(bridge)}><Icon name={icons.arrow_left_right}/>"Swap ends"</Action>
  <Remove thing={:bridge(bridge)}/>
}

view Remove(thing: Thing) {
  <Action change={:remove(thing)}><Icon name={icons.trash_2}/>"Remove"</Action>
}

view Action(change: Edit, children: view(), ...button) {
  <button on.click={handiwork.attempt(change)} ...>children()</button>
}

view Bridges() {
  (sky, places) = (drafting.current.sky, drafting.current.places)

  <div class="ties" role="group" aria-label="Bridges">
    if sky.bridges.is_empty() {
      <small>"To add a bridge, choose an island, and then Tie."</small>
    }
    for i, bridge in sky.bridges key i {
      <button
        class="plain rope-{i}"
        aria-label="Bridge {words.letter_of(i)}"
        aria-description={words.bridge_facts(sky, places, i)}
        aria-pressed={handiwork.mode == :adjusting(i)}
        on.click={handiwork.begin(:adjusting(i))}
      >
        <b>{words.letter_of(i)}</b>" {bridge.length}"
      </button>
    }
  </div>
}
