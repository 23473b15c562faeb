// The page's few sounds. Each crossing is a note, so a pattern can be heard as a tune.
import browser
import icons { Icon }
import storage

import ./lattice { Pass }

// These are in hertz, and all come from one pentatonic scale so that no two clash.
const fanfare = [523.25, 659.25, 783.99, 1046.5]
const tumble = [392.0, 329.63, 261.63, 196.0]

var audio: AudioContext? = none

live is_on = storage.slot("over-and-under-pie-sound", true)

// A browser allows sound only after a click or a key press, so call this from a handler.
pub fn wake() {
  if @is_on.value and @audio is none and window.supports("AudioContext") { @audio = AudioContext() }
}

pub fn crossing(pass: Pass) {
  note(if pass == :over { 587.33 } else { 293.66 }, length: 0.22)
}

pub fn strips_drop() {
  for i, pitch in tumble { note(pitch, delay: 1.2 + 0.16 * F64(i), length: 0.35) }
}

// The oven's bell rings once, and then once more for each star.
pub fn served(stars: Int) {
  for i in 0..=stars { note(fanfare[i], delay: 0.18 * F64(i), length: 1.4) }
}

fn note(pitch: F64, delay: F64 = 0.0, length: F64) {
  if not @is_on.value { return }
  context = @audio else return
  start = context.current_time + delay
  tone = OscillatorNode(context, frequency: pitch, type: :triangle)
  volume = GainNode(context, gain: 0.0)
  volume.gain.set_value_at_time(0.0, start)
  volume.gain.linear_ramp_to_value_at_time(0.18, start + 0.005)
  volume.gain.exponential_ramp_to_value_at_time(0.001, start + length)
  tone.connect(volume)
  volume.connect(context.destination)
  tone.start(start)
  tone.stop(start + length)
}

fn toggle() {
  @is_on.set(not @is_on.value)
  wake()
}

pub view SoundSwitch() {
  <button class="ghost icon" aria-label="Sound" aria-pressed={@is_on.value} on.click={toggle()}>
    <Icon name={if @is_on.value { icons.volume_2 } else { icons.volume_x }}/>
  </button>
}
