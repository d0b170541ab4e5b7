// How to play.
import widgets/dialog { Dialog }
import widgets/shortcuts
import ./commands
import ./deck { Deck }
import ./figures
import ./perspective { Lens, Spot }
import ./ropework { Ropework }

pub var is_open = false

pub fn open() { @is_open = true }

pub view Help() {
  <Dialog class="help airmail" aria-label="How to play" on.close={@is_open = false}>
    <header>
      <h2>"How to play"</h2>
      <button on.click={@is_open = false}>"Close"</button>
    </header>
    <p>
      "Take a letter to every house that's waiting for one, and come home to the Post Office. "
      "Choose an island to walk there. Walking is free, but every winch counts."
    </p>
    <div class="samples shift-noon">
      <Sample last={Spot { x: 2.0, y: 0.0 }} length={2.0} is_walkable={true}>
        <b>"Taut and straight"</b>" can be walked"
      </Sample>
      <Sample last={Spot { x: 2.0, y: 0.0 }} length={3.0} is_walkable={false}>
        <b>"Slack"</b>" can't"
      </Sample>
      <Sample last={Spot { x: 1.0, y: -1.0 }} length={2.0} is_walkable={false}>
        <b>"Bent"</b>" can't"
      </Sample>
    </div>
    <ul>
      <li>
        <b>"To winch, choose two bridges. "</b>
        "The carrier walks to the nearer end of the first, and winds in one length of rope. "
        "The second, which can be anywhere, gets that length."
      </li>
      <li>
        <b>"A taut bridge hauls her island "</b>
        "one square along it. A slack one just tightens."
      </li>
      <li>
        <b>"A moving island tows the others "</b>
        "wherever a bridge would overstretch. Slack, or the rope that you pay out, lets them stay."
      </li>
      <li>
        <b>"A winch is refused "</b>
        "if it would move an anchored island, or make any islands, bridges or rocks collide."
      </li>
    </ul>
    <p>
      "Par is the fewest winches that will do. It earns a gold stamp, and up to two more earn silver."
    </p>
    <details>
      <summary>"Keys"</summary>
      <p>"Press a bridge's letter to choose it."</p>
      <shortcuts.Sheet commands={commands.general}/>
    </details>
  </Dialog>
}

view Sample(last: Spot, length: F64, is_walkable: Bool, children: view()) {
  shape = Ropework { first: Spot { x: 0.0, y: 0.0 }, last, length, lens: :wide }

  <figure>
    <svg
      class="rope-0"
      viewBox="-60 {if last.y < 0.0 { -70 } else { -40 }} 352 248"
      aria-hidden="true"
    >
      <figures.Ground is_anchored={false}/>
      <g transform={Lens.wide.point(last).translation()}><figures.Ground is_anchored={false}/></g>
      <Deck shape={shape} is_walkable={is_walkable}/>
    </svg>
    <figcaption>children()</figcaption>
  </figure>
}
