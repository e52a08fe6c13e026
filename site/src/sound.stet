// The clack of tiles, the squeal of a bend and a little tune for a word.

import browser
import storage
import ./spots { Beat }

// A pentatonic scale, with a note for each letter that a word can have.
const scale = [392.0, 440.0, 523.3, 587.3, 659.3, 784.0, 880.0, 1046.5, 1174.7]

live muted = storage.slot("muted", false)
pub live is_muted = @muted.value

// A note glides from one pitch to another. Its length and its delay are in seconds.
pub port Speaker {
  play(from_pitch: F64, to_pitch: F64, length: F64, delay: F64)
}

pub data BrowserSpeaker {}

pub BrowserSpeaker is Speaker {
  fn play(self, from_pitch: F64, to_pitch: F64, length: F64, delay: F64) {
    synthesize(from_pitch, to_pitch, length, delay)
  }
}

// A browser allows sound only after a click or a key press, so this is made for the first note.
var audio: AudioContext? = none

pub fn toggle_mute() { @muted.set(not @is_muted) }

pub fn pick() { note(700.0, 500.0, length: 0.05) }

pub fn beat(now: Beat) {
  match now {
    :lining_up => pick()
    :shoving => for clack in 0..4 { note(320.0, 180.0, length: 0.05, delay: F64(clack) * 0.05) }
    :dropping => note(200.0, 70.0, length: 0.14, delay: 0.25)
    :bending => note(520.0, 260.0, length: 0.6)
  }
}

pub fn word(letters: Int) {
  for index, pitch in scale[..letters] {
    note(pitch, pitch, length: 0.35, delay: F64(index) * 0.08)
  }
}

fn note(from_pitch: F64, to_pitch: F64, length: F64 = 0.1, delay: F64 = 0.0) {
  if not @is_muted { Speaker.play(from_pitch, to_pitch, length, delay) }
}

fn synthesize(from_pitch: F64, to_pitch: F64, length: F64, delay: F64) {
  // After a reload the computer may move before anyone has clicked, and its notes would pile up.
  if not window.navigator.user_activation.has_been_active { return }
  if @audio is none and window.supports("AudioContext") { @audio = AudioContext() }
  context = @audio else return
  start = context.current_time + delay

  tone = OscillatorNode(context, type: :triangle)
  tone.frequency.set_value_at_time(from_pitch, start)
  tone.frequency.exponential_ramp_to_value_at_time(to_pitch, start + length)

  volume = GainNode(context)
  volume.gain.set_value_at_time(0.14, start)
  volume.gain.exponential_ramp_to_value_at_time(0.001, start + length)

  tone.connect(volume)
  volume.connect(context.destination)
  tone.start(start)
  tone.stop(start + length)
}
