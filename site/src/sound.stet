// The game's few sounds, which are all made from plain tones.
import browser
import storage

// The page is silent until the player asks for sound.
live wanted = storage.slot("winch-sound", false)
pub live is_on = @wanted.value

pub fn toggle() {
  @wanted.set(not @is_on)
  wake()
  doorbell()
}

var audio: AudioContext? = none

// A browser only allows sound that's set up during a click or a key press.
pub fn wake() {
  if @is_on and @audio is none and window.supports("AudioContext") { @audio = AudioContext() }
}

pub fn ratchet() {
  for click in 0..7 {
    tone(190.0 + 14.0 * F64(click), delay: 0.08 * F64(click), seconds: 0.05)
  }
}

pub fn thud() { tone(98.0, seconds: 0.3) }

pub fn doorbell() { tune([988.0, 784.0]) }

pub fn fanfare() { tune([523.0, 659.0, 784.0, 1047.0]) }

fn tune(pitches: [F64]) {
  for i, pitch in pitches { tone(pitch, delay: 0.12 * F64(i)) }
}

fn tone(frequency: F64, delay: F64 = 0.0, seconds: F64 = 0.7) {
  if not @is_on { return }
  context = @audio else return
  start = context.current_time + delay
  oscillator = OscillatorNode(context, frequency: frequency, type: :triangle)
  volume = GainNode(context)
  volume.gain.set_value_at_time(0.14, start)
  volume.gain.exponential_ramp_to_value_at_time(0.001, start + seconds)
  oscillator.connect(volume)
  volume.connect(context.destination)
  oscillator.start(start)
  oscillator.stop(start + seconds)
}
