// Chimes. A necklace that's going right climbs a scale, and a mistake is a dull knock.
import browser
import storage
import ./rules/game { Event }
import ./rules/necklace { Necklace }

// A pentatonic scale in hertz, so that the three bays never clash.
const scale = [392.0, 440.0, 523.25, 587.33, 659.25, 783.99, 880.0, 1046.5, 1174.66]

live muting = storage.slot("muted", false)
pub live is_muted = @muting.value

// A browser allows sound only after a click or a key press, so this is made for the first flick.
var audio: AudioContext? = none

pub fn toggle() { @muting.set(not @is_muted) }

pub fn play_flick() { ring(294.0, 0.12) }

pub fn play(happened: Event) {
  match happened {
    :dropped => ring(1568.0, 0.04)
    :spilled(_) => ring(147.0, 0.4)
    :landed(strung) => play_landing(strung)
  }
}

fn play_landing(strung: Necklace) {
  place = strung.threaded.size - 1
  if strung.is_right_at(place) { ring(scale[place % scale.size], 0.9) } else { ring(104.0, 0.25) }
  if strung.is_flawless() {
    for step, note in [2, 4, 5, 7] { ring(scale[note], 1.2, delay: 0.45 + 0.1 * F64(step)) }
  }
}

fn ring(frequency: F64, seconds: F64, delay: F64 = 0.0) {
  if @is_muted { return }
  if @audio is none and window.supports("AudioContext") { @audio = AudioContext() }
  context = @audio else return

  start = context.current_time + delay
  tone = OscillatorNode(context, frequency: frequency, type: :triangle)
  volume = GainNode(context)
  volume.gain.set_value_at_time(0.14, start)
  volume.gain.exponential_ramp_to_value_at_time(0.001, start + seconds)
  tone.connect(volume)
  volume.connect(context.destination)
  tone.start(start)
  tone.stop(start + seconds)
}
