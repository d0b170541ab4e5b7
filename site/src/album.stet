// The album of stamps, which is also where a round is chosen.
import widgets/dialog { Dialog }
import ./levels { Shift, levels }
import ./play
import ./saved
import ./scores { Medal, medal_for }
import ./stamp { Stamp }

pub var is_open = false

pub fn open() { @is_open = true }

fn medal_at(index: Size) -> Medal? {
  medal_for(try saved.best_at(levels[index]), levels[index].par)
}

live medals = List.filled_by(levels.size, index => medal_at(index))

pub view Album() {
  earned = @medals.count(medal => medal is not none)
  gold = @medals.count(medal => medal == some(:gold))

  <Dialog class="album airmail" aria-label="Rounds" on.close={@is_open = false}>
    <header>
      <hgroup>
        <h2>"Your stamp album"</h2>
        <p>"{earned} of {levels.size} stamps, {gold} gold"</p>
      </hgroup>
      <button on.click={@is_open = false}>"Close"</button>
    </header>
    for shift in Shift.all {
      <div class="shelf" role="group" aria-label={shift.title}>
        <h3>{shift.title}</h3>
        for index, level in levels key index {
          if level.shift == shift { <Slot index={index}/> }
        }
      </div>
    }
  </Dialog>
}

view Slot(index: Size) {
  level = levels[index]
  is_current = index == play.level_index
  result = if saved.best_at(level) is some(best) {
    "Best {best}, par {level.par}"
  } else {
    "Par {level.par}"
  }

  <button
    class="plain slot"
    aria-label={level.title}
    aria-description={result}
    aria-current={if is_current { "true" }}
    autofocus={is_current}
    on.click={pick(index)}
  >
    <Stamp index={index} medal={@medals[index]}/>
    <span class="caption">{level.title} <small>{result}</small></span>
  </button>
}

// Choosing the round that's under way goes back to it as it stands.
fn pick(index: Size) {
  if index != play.level_index or play.round.is_finished() { play.open_level(index) }
  @is_open = false
}
