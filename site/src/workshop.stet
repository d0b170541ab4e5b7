// The screen where a round is made. It takes the place of the game, whose round it only reads.
import icons { Icon }
import widgets/dialog
import widgets/shortcuts { Command }
import ./controls { Controls }
import ./draft { Draft, Parts }
import ./drafting
import ./grid { Heading }
import ./handiwork
import ./made { Made }
import ./places { Place }
import ./play
import ./saved
import ./sharing
import ./verdict
import ./workbench { Workbench }

pub var is_open = false

pub fn open() {
  @is_open = true
  handiwork.begin(:choosing)
}

pub fn leave() { @is_open = false }

type Order = step(Heading) | put(Place) | put_rock | undo | back_out

// The letters are those of a link's chart. Everything else has a button that Tab leads to.
live keys = Place.all.map(it => Command { id: Order.put(it), label: it.title, keys: it.symbol }) + [
  Command { id: Order.put_rock, label: "Rock", keys: "x" },
  Command { id: Order.step(:north), label: "Up and right", keys: "up" },
  Command { id: Order.step(:east), label: "Down and right", keys: "right" },
  Command { id: Order.step(:south), label: "Down and left", keys: "down" },
  Command { id: Order.step(:west), label: "Up and left", keys: "left" },
  Command { id: Order.undo, label: "Undo", keys: "z" },
  Command { id: Order.undo, label: "Undo", keys: "mod+z" },
  Command { id: Order.back_out, label: "Cancel", keys: "escape" },
]

var listener = shortcuts.Listener()

pub fn press(key: KeyEvent) {
  match (@listener.press(key, @keys) else return) {
    :step(heading) => handiwork.step(heading)
    :put(place) => handiwork.attempt(:add_island(place, handiwork.cursor))
    :put_rock => handiwork.attempt(:add_rock(handiwork.cursor))
    :undo => drafting.undo()
    :back_out => handiwork.begin_on_grid(:choosing)
  }
}

pub view Workshop() {
  <div class="workshop">
    <Header/>
    <div class="bench"><Workbench/></div>
    <Controls/>
    <div class="paper chores" role="group" aria-label="Tools">
      <button class="ghost" disabled={not drafting.can_undo} on.click={drafting.undo()}>
        <Icon name={icons.undo_2}/>"Undo"
      </button>
      <button class="ghost" on.click={drafting.replace_with(Draft(), "")}>
        <Icon name={icons.eraser}/>"Clear"
      </button>
      <button class="ghost" on.click={copy_round()}>
        <Icon name={icons.copy_icon}/>"Copy this round"
      </button>
      <button class="ghost" on.click={leave()}><Icon name={icons.log_out}/>"Leave"</button>
    </div>
    <p class="paper keys">
      "The arrow keys go from square to square. Enter chooses one, and Escape comes back. "
      "A place's initial puts it there, with T for the Big Top and X for a rock. Z undoes."
    </p>
  </div>
}

view Header() {
  <header class="paper">
    <h1>"Workshop"</h1>
    <input
      aria-label="Title"
      placeholder="Home-made Round"
      autocomplete="off"
      value={drafting.title}
      on.input={drafting.retitle(value)}
    />
    <div class="verdict">
      <p role="status">{drafting.latest_verdict?.sentence() else verdict.working}</p>
      if drafting.latest_verdict is some(:par(_)) {
        <button class="small primary" on.click={play_it()}>"Play it"</button>
        <button class="small" on.click={sharing.copy_link(drafting.linked)}>"Copy link"</button>
        if play.shelved is not none {
          <button class="small update" on.click={ask_to_update()}>"Update this round"</button>
        }
      }
    </div>
  </header>
}

fn copy_round() {
  start = play.level.start()
  copied = Draft.of(Parts.of(start.sky, start.places)) catch _ {
    panic("a round doesn't fit the workshop")
  }

  drafting.replace_with(copied, play.level.title)
}

fn play_it() {
  some(:par(par)) = drafting.latest_verdict else return
  play.open_made(Made { sketch: drafting.linked, par })
  leave()
}

// The round and the draft are both read before the question, since either may change meanwhile.
action ask_to_update() {
  skip if running

  some(:par(par)) = drafting.latest_verdict else return
  named = saved.name_made(play.level.id) else return
  version = Made { sketch: drafting.linked, par }
  is_sure = await dialog.confirm(
    "Replace “{named.round.sketch.title}”?",
    accept: "Replace",
    is_destructive: true,
  )
  if is_sure and play.update_made(named, version) { leave() }
}
