// Fits the picture to the window, and keeps it moving.
import ./board { Board }
import ./motion
import ./perspective { Lens }
import ./play
import ./scene { Scene }

var lens = Lens.wide

task follow_window {
  loop {
    (width, height) = Window.size()
    @lens = if width < height { :tall } else { :wide }
    await Window.wait_for(["resize"])
  }
}

live start = play.level.start().sky
live from = Scene.of(motion.shown, @start, @lens)
live to = Scene.of(motion.target, @start, @lens)

// An island starts and stops gently.
live eased = motion.progress * motion.progress * (3.0 - 2.0 * motion.progress)

pub view Stage() {
  <div class="stage">
    <Board
      key={play.level.id}
      round={motion.shown}
      scene={@from.toward(@to, @eased)}
      faces_left={@to.carrier.x < @from.carrier.x}
    />
  </div>
}
