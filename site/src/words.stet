// What the page says about a round.
import ./draft { Objection, Thing, longest_bridge, most_bridges, side }
import ./forecast { Forecast }
import ./grid { Cell }
import ./places { Place }
import ./round { Round }
import ./sky { Pull, Refusal, Sky, Winch }

pub fn letter_of(bridge: Size) -> Text { "ABCDEFG"[bridge..bridge + 1] }

pub fn island_name(round: Round, island: Size) -> Text { "the {round.places[island].title}" }

pub fn square_name(cell: Cell) -> Text { "Column {cell.x + 1}, row {cell.y + 1}" }

pub fn island_summary(round: Round, island: Size) -> Text {
  var facts: List<Text> = [square_name(round.sky.islands[island])]
  if round.sky.anchors.has(island) { facts.push("anchored") }
  if round.waiting.has(island) { facts.push("waiting for a letter") }
  if round.carrier == island { facts.push("the carrier is here") }
  facts.join(", ")
}

pub fn bridge_summary(round: Round, bridge: Size) -> Text {
  bridge_facts(round.sky, round.places, bridge)
}

pub fn bridge_facts(sky: Sky, places: [Place], bridge: Size) -> Text {
  it = sky.bridges[bridge]
  slack = sky.slack(bridge)
  tension = if slack == 0 { "taut" } else { "{slack} slack" }
  shape = if sky.is_straight(bridge) { "straight" } else { "bent" }
  "{places[it.first].title} to {places[it.last].title}: {it.length} long, {tension} and {shape}"
}

pub fn no_way_to_island(round: Round, island: Size) -> Text {
  "She can't get to {island_name(round, island)}. Only taut, straight bridges can be walked."
}

pub fn unwalkable(round: Round, bridge: Size) -> Text {
  fault = if round.sky.is_straight(bridge) { "slack" } else { "bent" }
  "Bridge {letter_of(bridge)} is {fault}. Only taut, straight bridges can be walked."
}

pub fn no_way_to_bridge(bridge: Size) -> Text {
  "She has to stand at one end of {letter_of(bridge)} to winch it in, and can't get to either."
}

pub fn holding(round: Round, bridge: Size) -> Text {
  "Winching in {letter_of(bridge)} from {island_name(round, round.carrier)}. Now choose a bridge to take the rope."
}

pub fn held_fast(round: Round, bridge: Size) -> Text {
  "{letter_of(bridge)} can't be winched in from {island_name(round, round.carrier)}. Choose another bridge to see why, or let go."
}

pub fn outlook(round: Round, forecast: Forecast) -> Text {
  Forecast { winch, pull, .. } = forecast
  if forecast.refusal is some(reason) { return "Refused: {objection(round, forecast, reason)}." }

  var towed = List<Text>()
  for island, is_moving in pull.moving {
    if is_moving and island != winch.island { towed.push(island_name(round, island)) }
  }

  effect = if not pull.moving[winch.island] {
    "takes up slack, and moves nothing"
  } else if towed.is_empty() {
    "hauls {island_name(round, winch.island)}, and tows nothing"
  } else {
    "hauls {island_name(round, winch.island)}, and tows {listed(towed)}"
  }

  "From {letter_of(winch.shorten)} to {letter_of(winch.lengthen)}: {effect}."
}

fn listed(names: [Text]) -> Text {
  last = names.size - 1
  if last == 0 { names[0] } else { "{names[..last].join(", ")} and {names[last]}" }
}

fn objection(round: Round, forecast: Forecast, reason: Refusal) -> Text {
  match reason {
    :impossible => "the rope has to go from one bridge to another"
    :anchored(island) if island == round.carrier =>
      "{island_name(round, island)} is anchored, so it can't be hauled"
    :anchored(island) => "it would tow {island_name(round, island)}, which is anchored"
    :collision(cell) => {
      things = things_at(cell, round, forecast.pull)
      "{things[0]} would hit {things[1]}"
    }
  }
}

// Whatever would be on a square after a pull, beginning with any island that had moved there.
fn things_at(cell: Cell, round: Round, pull: Pull) -> List<Text> {
  var moved = List<Text>(), bridges = List<Text>(), still = List<Text>()
  for island, there in pull.islands {
    if there != cell { continue }
    edit things = if pull.moving[island] { moved } else { still }
    things.push(island_name(round, island))
  }

  for i, it in pull.bridges {
    if grid.between(pull.islands[it.first], pull.islands[it.last]).has(cell) {
      bridges.push("bridge {letter_of(i)}")
    }
  }

  if round.sky.rocks.has(cell) { still.push("a rock") }
  moved + bridges + still
}

// Where the carrier could usefully walk right now, if anywhere.
pub fn errand(round: Round) -> Text? {
  island = try round.next_stop()
  name = island_name(round, island)
  if round.waiting.is_empty() {
    return "Every letter is delivered. Choose {name} to walk home."
  }

  "The way to {name} is open. Choose it to deliver its letter."
}

// How to begin on `winches`, which finish the round if every open letter is delivered first.
pub fn plan(round: Round, winches: [Winch]) -> Text? {
  if errand(round) is some(errand) { return errand }
  winch = try winches.first()
  place = island_name(round, winch.island)
  opening = if winch.island == round.carrier { "From {place}," } else { "Walk to {place}. There," }
  ending = if winches.size == 1 {
    "That's the last winch."
  } else {
    "That leaves {winches.size - 1} more."
  }

  "{opening} winch in {letter_of(winch.shorten)} and give its rope to {letter_of(winch.lengthen)}. {ending}"
}

pub fn thing_name(thing: Thing, places: [Place]) -> Text {
  match thing {
    :island(island) => "the {places[island].title}"
    :rock(_) => "a rock"
    :bridge(bridge) => "bridge {letter_of(bridge)}"
  }
}

pub fn refused_edit(reason: Objection) -> Text {
  why = match reason {
    :off_the_grid => "the grid is only {side} by {side}"
    :used_twice(place) => "the {place.title} is already on the grid"
    :too_many_bridges => "a round can't have more than {most_bridges} bridges"
    :loose_end => "a bridge has to go from one island to another"
    :tied_twice(earlier) => "bridge {letter_of(earlier)} already ties those two islands"
    :too_long(bridge, length) =>
      "bridge {letter_of(bridge)} would be {length} long, and {longest_bridge} is the most"
    :overstretched(bridge, span) =>
      "bridge {letter_of(bridge)} would be overstretched, since its ends are {span} apart"
    :collision(cell, parts) => {
      things = parts.things_at(cell).map(thing => thing_name(thing, parts.places))
      "{listed(things)} would collide at {square_name(cell).lower_ascii()}"
    }
  }

  "Refused: {why}."
}
