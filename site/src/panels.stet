// The cards above and below the picture.
import ./finish
import ./hints
import ./play
import ./words

pub view Heading() {
  <hgroup class="paper">
    <h1>"Winch the Islands"</h1>
    <h2>
      if play.level.number() is some(number) { "{number}. " }
      {play.level.title}
    </h2>
  </hgroup>
}

pub view Tally() {
  letters = play.round.places.count(place => place.gets_mail)

  <dl class="paper tally">
    <div><dt>"Letters"</dt><dd>"{letters - play.round.waiting.size}/{letters}"</dd></div>
    <div>
      <dt>"Winches"</dt>
      <dd class.over={play.round.winches > play.level.par}>"{play.round.winches}"</dd>
    </div>
    <div><dt>"Par"</dt><dd>"{play.level.par}"</dd></div>
  </dl>
}

live message = advice()

fn advice() -> Text {
  if play.complaint is some(complaint) { return complaint }
  if play.forecast is some(forecast) { return words.outlook(play.round, forecast) }
  standing_advice()
}

// What's said while no other bridge is pointed at.
fn standing_advice() -> Text {
  if play.round.is_finished() { return "The round is done." }
  if hints.message() is some(hint) { return hint }
  if play.held is some(bridge) {
    return if play.is_held_fast() {
      words.held_fast(play.round, bridge)
    } else {
      words.holding(play.round, bridge)
    }
  }

  if play.round.winches == 0 { return play.level.tip }
  words.errand(play.round) else play.level.tip
}

pub view Status() {
  <div class="advice">
    <div class="saying">
      <p
        role="status"
        class.complaint={play.complaint is not none or play.forecast?.refusal is not none}
      >
        {@message}
      </p>
      if play.held is not none { <Unsaid/> }
    </div>
    if play.held is not none {
      <button class="small" on.click={play.let_go()}>"Let go"</button>
    }
    if play.round.is_finished() { <finish.Onward class="small"/> }
  </div>
}

// It keeps room for whatever pointing at a bridge could bring up. Otherwise, in a page that
// scrolls, the rope bar would move from under the pointer.
view Unsaid() {
  <span class="unsaid">{standing_advice()}</span>
  for bridge in 0..play.round.sky.bridges.size {
    outlook = play.forecast_for(bridge) else continue
    <span class="unsaid" class.complaint={outlook.refusal is not none}>
      {words.outlook(play.round, outlook)}
    </span>
  }
}

// All of the rope, laid end to end. Its pieces change size, and it never does.
pub view RopeBar() {
  sky = play.round.sky

  <div class="rope" role="group" aria-label="Bridges">
    <span class="total"><b>"{sky.rope}"</b>" rope"</span>
    for i, bridge in sky.bridges key i {
      <button
        class="plain piece rope-{i}"
        style.flex-grow="{bridge.length}"
        aria-label="Bridge {words.letter_of(i)}"
        aria-description={words.bridge_summary(play.round, i)}
        aria-pressed={play.held == some(i)}
        class.hinted={hints.pointer() == some(:bridge(i))}
        class.barred={play.is_barred(i)}
        on.click={play.choose(i)}
        on.pointerenter={play.aim(i)}
        on.pointerleave={play.aim(none)}
        on.focus={play.aim(i)}
        on.blur={play.aim(none)}
      >
        slack = sky.slack(i)
        <span class="coil">
          for unit in 0..bridge.length { <i class.spare={unit >= bridge.length - slack}></i> }
        </span>
        <b>{words.letter_of(i)}</b>
        <span class="length">"{bridge.length}"</span>
        if slack > 0 { <span class="slack">"{slack} slack"</span> }
      </button>
    }
  </div>
}
