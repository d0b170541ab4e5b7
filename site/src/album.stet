// The album of stamps, which is also where a round is chosen.
import time
import widgets/dialog { Dialog }
import ./daily
import ./levels { Level, Shift, levels }
import ./play
import ./saved
import ./scores { Medal, medal_for }
import ./shelving
import ./stamp { Stamp }
import ./workshop

pub var is_open = false

pub fn open() { @is_open = true }

fn medal_at(level: Level) -> Medal? { medal_for(try saved.best_at(level.id), level.par) }

pub view Album() {
  earned = levels.count(level => medal_at(level) is not none)
  gold = levels.count(level => medal_at(level) == some(:gold))

  <Dialog class="album airmail" aria-label="Rounds" on.close={@is_open = false}>
    <header>
      <hgroup>
        <h2>"Your stamp album"</h2>
        <p>"{earned} of {levels.size} stamps, {gold} gold"</p>
      </hgroup>
      <button on.click={make_a_round()}>"Make a round"</button>
      <button on.click={@is_open = false}>"Close"</button>
    </header>
    for shift in Shift.all {
      <div class="shelf" role="group" aria-label={shift.title}>
        <h3>{shift.title}</h3>
        for level in levels {
          if level.shift == shift { <Slot level={level}/> }
        }
      </div>
    }
    <Daily/>
    <MadeByHand/>
  </Dialog>
}

view Slot(level: Level) {
  is_current = level.id == play.level.id
  result = if saved.best_at(level.id) is some(best) {
    "Best {best}, par {level.par}"
  } else {
    "Par {level.par}"
  }

  <button
    class="plain slot"
    aria-label={level.title}
    aria-description={result}
    aria-current={if is_current { "true" }}
    autofocus={is_current}
    on.click={pick(level)}
  >
    <Stamp level={level} medal={medal_at(level)}/>
    <span class="caption">{level.title} <small>{result}</small></span>
  </button>
}

view MadeByHand() {
  <div class="shelf made" role="group" aria-label="Made by hand" tabindex="-1">
    <h3>"Made by hand"</h3>
    if saved.made_levels.is_empty() { <p>"Rounds that you make, or are sent, are kept here."</p> }
    for level in saved.made_levels {
      <div class="keepsake">
        <Slot level={level}/>
        <button
          class="small ghost"
          aria-label="Remove {level.title}"
          on.click={shelving.ask_to_remove(level)}
        >
          "Remove"
        </button>
      </div>
    }
  </div>
}

view Daily() {
  var today = local_date()

  // The album may be left open overnight. Timers stop while a device sleeps, so this doesn't just
  // wait for midnight, and the button reads the clock itself.
  task follow_date {
    loop {
      await sleep(10s)
      @today = local_date()
    }
  }

  <div class="daily">
    <button class="primary" on.click={pick(daily.level_for(local_date()))}>
      "Play today's round"
    </button>
    <p>
      if saved.best_at(daily.id_for(@today)) is some(best) {
        "Your best today is {best.with_noun("winch", "winches")}."
      } else {
        "There's a new one each day."
      }
    </p>
  </div>

  other_days = saved.days_under_way().filter(date => date != @today)

  if not other_days.is_empty() {
    <div class="other-days" role="group" aria-label="Other days' rounds">
      for date in other_days key date.day_number() {
        <button on.click={pick(daily.level_for(date))}>"Go on with {date}"</button>
      }
    </div>
  }
}

fn local_date() -> time.Date { time.date(Clock.now() + 1m * Window.utc_offset_minutes()) }

fn pick(level: Level) {
  play.pick(level)
  @is_open = false
}

fn make_a_round() {
  workshop.open()
  @is_open = false
}
