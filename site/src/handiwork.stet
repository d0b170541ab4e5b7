// What the maker has chosen in the workshop, and the edits that she asks for.
import ./draft { Edit, Thing }
import ./drafting
import ./grid { Cell, Heading }
import ./words

// The square that's chosen.
pub var cursor = Cell { x: 3, y: 3 }

// A move or a tie starts from the square that it names, and waits for a second one.
pub type Mode = choosing | moving(from: Cell) | tying(from: Cell) | adjusting(bridge: Size)

pub var mode = Mode.choosing

// Why the last edit was refused.
pub var complaint: Text? = none

pub fn thing_at(cell: Cell) -> Thing? { drafting.current.parts().things_at(cell).first() }

pub fn begin(next: Mode) {
  @mode = next
  @complaint = none
}

// The buttons are about to change, so the focus goes back to the grid.
pub fn begin_on_grid(next: Mode) {
  begin(next)
  Window.focus("square-{@cursor.x}-{@cursor.y}")
}

pub fn step(heading: Heading) {
  if draft.is_on_grid(@cursor.next(heading)) { @cursor = @cursor.next(heading) }
  begin_on_grid(if @mode is :adjusting(_) { :choosing } else { @mode })
}

pub fn choose(cell: Cell) {
  asked = copy @mode
  begin(:choosing)
  @cursor = cell
  match asked {
    :moving(from) | :tying(from) if from == cell => {}
    :moving(from) => if not move(from, cell) { @cursor = from }
    :tying(from) => if not tie(from, cell) { @cursor = from }
    :choosing | :adjusting(_) => {}
  }
}

fn move(from: Cell, to: Cell) -> Bool {
  match thing_at(from) {
    some(:island(island)) => attempt(:move_island(island, to))
    some(:rock(rock)) => attempt(:move_rock(rock, to))
    else => panic("there's nothing to move")
  }
}

// The new bridge is chosen, so that its length can be set at once.
fn tie(from: Cell, to: Cell) -> Bool {
  some(:island(first)) = thing_at(from) else panic("there's no island to tie")
  some(:island(last)) = thing_at(to) else {
    @complaint = words.refused_edit(:loose_end)
    return false
  }

  if not attempt(:tie(first, last)) { return false }
  begin(:adjusting(drafting.current.sky.bridges.size - 1))
  true
}

// Returns false if it's refused.
pub fn attempt(change: Edit) -> ignorable Bool {
  next = drafting.current.after(change) catch objection {
    @complaint = words.refused_edit(objection)
    return false
  }

  was = copy @mode
  drafting.replace_with(next, drafting.title)
  if change is :set_length(_, _) | :swap_ends(_) { begin(was) } else { begin_on_grid(:choosing) }
  true
}
