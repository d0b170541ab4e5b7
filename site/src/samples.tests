// Drafts and edits that are made at random, which the tests share.
import random { Rng }
import ./draft { Draft, Edit, side }
import ./grid { Cell }
import ./places { Place }

// Any edit that the workshop could ask for. Most fall in a corner of the grid, to crowd it.
pub fn random_edit(draft: Draft, edit rng: Rng) -> Edit {
  reach = if rng.below(3) == 0 { side } else { 4 }
  cell = Cell { x: rng.below(reach), y: rng.below(reach) }
  sky = draft.sky
  var choices: List<Edit> = [:add_rock(cell)]
  for place in rng.sample(Place.all, 4) { choices.push(:add_island(place, cell)) }
  if sky.islands.size > 0 {
    island = rng.below(sky.islands.size)
    choices.extend([:move_island(island, cell), :toggle_anchor(island), :remove(:island(island))])
    for last in 0..sky.islands.size { choices.push(:tie(island, last)) }
  }

  if sky.rocks.size > 0 {
    rock = rng.below(sky.rocks.size)
    choices.extend([:move_rock(rock, cell), :remove(:rock(rock))])
  }

  if sky.bridges.size > 0 {
    bridge = rng.below(sky.bridges.size)
    choices.extend([:set_length(bridge, rng.below(11)), :swap_ends(bridge)])
    if rng.below(4) == 0 { choices.push(:remove(:bridge(bridge))) }
  }

  choices[rng.below(choices.size)]
}

// Most islands are tied to an earlier one, or few of these could be finished.
pub fn random_draft(edit rng: Rng) -> Draft {
  var draft = Draft().after(:add_island(:post_office, Cell { x: 2, y: 2 })) catch _ {
    panic("refused")
  }

  for _ in 0..5 + rng.below(25) {
    var next = draft.after(random_edit(draft, edit rng)) catch _ { continue }
    count = draft.places.size
    if next.places.size > count > 0 {
      next = next.after(:tie(rng.below(count), count)) catch _ { continue }
    }

    draft = next
  }

  draft
}
