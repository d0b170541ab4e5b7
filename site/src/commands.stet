// The toolbar's buttons and the keys, which run the same commands.
import icons { Icon }
import widgets/shortcuts { Command }
import ./album
import ./grid { Heading }
import ./help
import ./hints
import ./play
import ./sharing
import ./sound
import ./words

type Order =
  | undo
  | redo
  | restart
  | let_go
  | hint
  | sound
  | album
  | copy_link
  | help
  | step(Heading)
  | choose(Size)

pub live general = [
  Command { id: Order.step(:north), label: "Walk up and right", keys: "up" },
  Command { id: Order.step(:east), label: "Walk down and right", keys: "right" },
  Command { id: Order.step(:south), label: "Walk down and left", keys: "down" },
  Command { id: Order.step(:west), label: "Walk up and left", keys: "left" },
  Command { id: Order.let_go, label: "Let go of a bridge", keys: "escape" },
  Command { id: Order.undo, label: "Undo", keys: "z" },
  Command { id: Order.redo, label: "Redo", keys: "y" },
  Command { id: Order.restart, label: "Start over", keys: "r" },
  Command { id: Order.hint, label: "Hint", keys: "h" },
  Command { id: Order.album, label: "Choose a round", keys: "l" },
  Command { id: Order.sound, label: "Sound on or off", keys: "m" },
  Command { id: Order.help, label: "How to play", keys: "?" },
]

// The help doesn't list these one by one.
live unlisted = bridge_commands() + [
  Command { id: Order.undo, label: "Undo", keys: "mod+z" },
  Command { id: Order.redo, label: "Redo", keys: "mod+shift+z" },
]

fn bridge_commands() -> List<Command<Order>> {
  List.filled_by(play.round.sky.bridges.size, bridge => {
    letter = words.letter_of(bridge)
    Command { id: Order.choose(bridge), label: "Bridge {letter}", keys: letter.lower_ascii() }
  })
}

var listener = shortcuts.Listener()

pub fn press(key: KeyEvent) {
  sound.wake()
  order = @listener.press(key, @general + @unlisted) else return

  // A bridge's key that's held down would take it on and off the winch.
  if not (key.repeat and order is :choose(_)) { run(order) }
}

fn run(order: Order) {
  match order {
    :undo => play.undo()
    :redo => play.redo()
    :restart => play.restart()
    :let_go => play.let_go()
    :hint => hints.ask()
    :help => help.open()
    :sound => sound.toggle()
    :album => album.open()
    :copy_link => sharing.copy_link(play.shelved?.sketch else return)
    :step(heading) => play.step(heading)
    :choose(bridge) => play.choose(bridge)
  }
}

pub view Toolbar() {
  <div class="paper tools" role="group" aria-label="Tools">
    <Tool order={:undo} label="Undo" disabled={not play.can_undo}><Icon name={icons.undo_2}/></Tool>
    <Tool order={:redo} label="Redo" disabled={not play.can_redo}><Icon name={icons.redo_2}/></Tool>
    <Tool order={:restart} label="Start over" disabled={play.is_untouched}>
      <Icon name={icons.rotate_ccw}/>
    </Tool>
    <Tool order={:hint} label="Hint" disabled={play.round.is_finished()}>
      <Icon name={icons.lightbulb}/>
    </Tool>
    <Tool order={:album} label="Rounds"><Icon name={icons.stamp}/></Tool>
    if play.shelved is not none {
      <Tool order={:copy_link} label="Copy link"><Icon name={icons.link}/></Tool>
    }
    <Tool order={:sound} label="Sound" aria-pressed={sound.is_on}>
      <Icon name={if sound.is_on { icons.volume_2 } else { icons.volume_x }}/>
    </Tool>
    <Tool order={:help} label="Help"><Icon name={icons.circle_question_mark}/></Tool>
  </div>
}

view Tool(order: Order, label: Str, children: view(), ...button) {
  <button class="ghost" on.click={run(order)} ...>children() <span>{label}</span></button>
}
