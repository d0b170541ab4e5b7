// The screen where a round is made. It takes the place of the game, whose round it only reads.
import icons { Icon }
import ./controls { Controls }
import ./draft { Draft, Parts }
import ./drafting
import ./handiwork
import ./invitation
import ./made { Made }
import ./play
import ./sharing
import ./verdict
import ./workbench { Workbench }

pub var is_open = false

pub fn open() {
  @is_open = true
  handiwork.begin(:choosing)
}

pub fn leave() { @is_open = false }

pub view Workshop() {
  <div class="workshop">
    <Heading/>
    <div class="bench"><Workbench/></div>
    <Controls/>
    <div class="paper chores" role="group" aria-label="Tools">
      <button class="ghost" disabled={not drafting.can_undo} on.click={drafting.undo()}>
        <Icon name={icons.undo_2}/>"Undo"
      </button>
      <button class="ghost" on.click={drafting.replace_with(Draft(), "")}>
        <Icon name={icons.eraser}/>"Clear"
      </button>
      <button class="ghost" on.click={copy_round()}>
        <Icon name={icons.copy_icon}/>"Copy this round"
      </button>
      <button class="ghost" on.click={leave()}><Icon name={icons.log_out}/>"Leave"</button>
    </div>
  </div>
}

view Heading() {
  <header class="paper">
    <h1>"Workshop"</h1>
    <input
      aria-label="Title"
      placeholder="Home-made Round"
      autocomplete="off"
      value={drafting.title}
      on.input={drafting.retitle(value)}
    />
    <div class="verdict">
      <p role="status">{drafting.latest_verdict?.sentence() else verdict.working}</p>
      if drafting.latest_verdict is some(:par(_)) {
        <button class="small primary" on.click={play_it()}>"Play it"</button>
        <button class="small" on.click={sharing.copy_link(drafting.linked)}>"Copy link"</button>
      }
    </div>
  </header>
}

fn copy_round() {
  start = play.level.start()
  copied = Draft.of(Parts.of(start.sky, start.places)) catch _ { panic("a round doesn't fit the workshop") }
  drafting.replace_with(copied, play.level.title)
}

fn play_it() {
  some(:par(par)) = drafting.latest_verdict else return
  invitation.drop()
  play.open_made(Made { sketch: drafting.linked, par })
  leave()
}
