// The screen where a round is made. It takes the place of the game, whose round it only reads.
import icons { Icon }
import widgets/shortcuts { Command }
import ./controls { Controls }
import ./draft { Draft, Parts }
import ./drafting
import ./grid { Heading }
import ./handiwork
import ./levels { Level }
import ./made { Made }
import ./places { Place }
import ./play
import ./sharing
import ./shelving
import ./verdict
import ./workbench { Workbench }

pub var is_open = false

pub fn open() {
  @is_open = true
  handiwork.begin(:choosing)
}

fn leave() { @is_open = false }

pub fn leave_to_play(level: Level) {
  play.pick(level, reopen: true)
  leave()
}

type Order = step(Heading) | put(Place) | put_rock | undo | back_out

// The letters are those of a link's chart. Everything else has a button that Tab leads to.
live keys = Place.all.map(it => Command { id: Order.put(it), label: it.title, keys: it.symbol }) + [
  Command { id: Order.put_rock, label: "Rock", keys: "x" },
  Command { id: Order.step(:north), label: "Up and right", keys: "up" },
  Command { id: Order.step(:east), label: "Down and right", keys: "right" },
  Command { id: Order.step(:south), label: "Down and left", keys: "down" },
  Command { id: Order.step(:west), label: "Up and left", keys: "left" },
  Command { id: Order.undo, label: "Undo", keys: "z" },
  Command { id: Order.undo, label: "Undo", keys: "mod+z" },
  Command { id: Order.back_out, label: "Cancel", keys: "escape" },
]

var listener = shortcuts.Listener()

pub fn press(key: KeyEvent) {
  match (@listener.press(key, @keys) else return) {
    :step(heading) => handiwork.step(heading)
    :put(place) => handiwork.attempt(:add_island(place, handiwork.cursor))
    :put_rock => handiwork.attempt(:add_rock(handiwork.cursor))
    :undo => drafting.undo()
    :back_out => handiwork.begin_on_grid(:choosing)
  }
}

pub view Workshop() {
  <div class="workshop">
    <Header/>
    <div class="bench"><Workbench/></div>
    <Controls/>
    <div class="paper chores" role="group" aria-label="Tools">
      <button class="ghost" disabled={not drafting.can_undo} on.click={drafting.undo()}>
        <Icon name={icons.undo_2}/>"Undo"
      </button>
      <button class="ghost" on.click={drafting.replace_with(Draft(), "")}>
        <Icon name={icons.eraser}/>"Clear"
      </button>
      <button class="ghost" on.click={copy_round()}>
        <Icon name={icons.copy_icon}/>"Copy this round"
      </button>
      <button class="ghost" on.click={leave()}><Icon name={icons.log_out}/>"Leave"</button>
    </div>
    <p class="paper keys">
      "The arrow keys go from square to square. Enter chooses one, and Escape comes back. "
      "A place's initial puts it there, with T for the Big Top and X for a rock. Z undoes."
    </p>
  </div>
}

view Header() {
  <header class="paper">
    <h1>"Workshop"</h1>
    <input
      aria-label="Title"
      placeholder="Home-made Round"
      autocomplete="off"
      value={drafting.title}
      on.input={drafting.retitle(value)}
    />
    <div class="verdict">
      <p role="status">{drafting.latest_verdict?.sentence() else verdict.working}</p>
      if drafting.latest_verdict is some(:par(_)) {
        <button class="small primary" on.click={play_it()}>"Play it"</button>
        <button class="small" on.click={sharing.copy_link(drafting.linked)}>"Copy link"</button>
        if play.shelved is not none {
          <button class="small update" on.click={update_it()}>"Update this round"</button>
        }
      }
    </div>
  </header>
}

fn copy_round() {
  start = play.level.start()
  copied = Draft.of(Parts.of(start.sky, start.places)) catch _ {
    panic("a round doesn't fit the workshop")
  }

  drafting.replace_with(copied, play.level.title)
}

// The draft as a round for the shelf, if it has a par.
fn playable_draft() -> Made? {
  some(:par(par)) = drafting.latest_verdict else return none
  Made { sketch: drafting.linked, par }
}

fn play_it() { leave_to_play(shelving.add(playable_draft() else return)) }

// The round and the draft are both read before the question, since either may change meanwhile.
fn update_it() {
  shelving.ask_to_update(play.level, playable_draft() else return)
}
