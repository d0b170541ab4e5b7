// Fits the picture to the window, and keeps it moving.
import ./board { Board }
import ./layout { Screen }
import ./motion
import ./play
import ./scene { Scene }

var screen = window_now()

fn window_now() -> Screen {
  (width, height) = Window.size()
  Screen { width, height, font: font_size(width) }
}

// The browser's font size, or the usual one if that's larger. It shows in how many ems wide the
// window is, which needs nothing to be measured.
fn font_size(width: Int) -> Int {
  for size in 16..72 {
    if Window.matches_media("(min-width: {F64(width) / (F64(size) + 0.5)}em)") { return size }
  }

  72
}

task follow_window {
  loop {
    @screen = window_now()
    await Window.wait_for(["resize"])
  }
}

live start = play.level.start().sky
live from = Scene.of(motion.shown, @start, @screen)
live to = Scene.of(motion.target, @start, @screen)

// An island starts and stops gently.
live eased = motion.progress * motion.progress * (3.0 - 2.0 * motion.progress)

pub view Stage() {
  <div class="stage">
    <Board
      key={play.level.id}
      round={motion.shown}
      scene={@from.toward(@to, @eased)}
      faces_left={@to.carrier.x < @from.carrier.x}
    />
  </div>
}
