// Hoofbeats and trumpet calls, for those who turn them on.
import browser
import storage

pub type Call = hoofbeats | carried | defeated | victory

live setting = storage.slot("sound", false)
pub live is_on = @setting.value

// A browser allows sound only after a press, so this is made for the first note.
var audio: AudioContext? = none

pub fn toggle() {
  @setting.set(not @is_on)
  sound(:carried)
}

pub fn sound(call: Call) {
  if not @is_on { return }
  if @audio is none and window.supports("AudioContext") { @audio = AudioContext() }
  match call {
    :hoofbeats => gallop()
    :carried => trumpet([392.0, 523.3])
    :defeated => trumpet([220.0, 164.8])
    :victory => trumpet([392.0, 523.3, 659.3, 784.0, 659.3, 784.0])
  }
}

// Each stride is three quick beats and a rest.
fn gallop() {
  for beat in 0..16 {
    if beat % 4 == 3 { continue }
    note(F64(190 + beat * 47 % 130), delay: F64(beat) * 0.09, length: 0.06)
  }
}

fn trumpet(pitches: [F64]) {
  for i, pitch in pitches {
    note(pitch, delay: F64(i) * 0.14, length: if i + 1 == pitches.size { 0.9 } else { 0.3 })
  }
}

// The pitch is in hertz, and the times are in seconds.
fn note(pitch: F64, delay: F64, length: F64) {
  context = @audio else return
  start = context.current_time + delay
  tone = OscillatorNode(context, frequency: pitch, type: :triangle)
  volume = GainNode(context)
  volume.gain.set_value_at_time(0.2, start)
  volume.gain.exponential_ramp_to_value_at_time(0.001, start + length)
  tone.connect(volume)
  volume.connect(context.destination)
  tone.start(start)
  tone.stop(start + length)
}
