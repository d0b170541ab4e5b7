// Plays back each change to the round in turn. The round itself changes at once, so the player
// never has to wait for the picture.
import ./levels { levels }
import ./round { Round }
import ./sound

// The picture is `progress` of the way from `shown` to the first of `upcoming`.
pub var shown = levels[0].start()
var upcoming = List<Round>()
pub var progress = 0.0

pub live target = @upcoming.first() else @shown
pub live is_still = @upcoming.is_empty()
pub live is_walking = @target.carrier != @shown.carrier
pub live is_winching = @target.winches != @shown.winches

pub fn cut_to(round: Round) {
  @shown = round
  @upcoming = []
  @progress = 0.0
}

pub fn move_to(round: Round) { @upcoming.push(round) }

task play_back {
  run while not @is_still

  var last_frame = await Window.next_frame()
  loop {
    now = await Window.next_frame()
    advance(now - last_frame)
    last_frame = now
  }
}

fn advance(milliseconds: F64) {
  if @upcoming.is_empty() { return }

  if @progress == 0.0 and milliseconds > 0.0 and @is_winching { sound.ratchet() }

  // The further behind the picture is, the faster it goes.
  haste = 0.6 + 0.4 * F64(@upcoming.size)
  @progress += milliseconds * haste / (if @is_winching { 650.0 } else { 450.0 })
  if @progress >= 1.0 or Window.matches_media("(prefers-reduced-motion: reduce)") {
    announce_arrival()
    @shown = @upcoming.remove(0)
    @progress = 0.0
  }
}

fn announce_arrival() {
  if @target.is_finished() {
    sound.fanfare()
  } else if @target.waiting.size < @shown.waiting.size {
    sound.doorbell()
  }
}
