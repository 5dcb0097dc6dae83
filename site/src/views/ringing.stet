// Plays a strip's pitch, so that a maker can check by ear that she wrote down the note she heard.
import browser
import icons { Icon }

const note_names: List<Text> = ["C", "C♯", "D", "E♭", "E", "F", "F♯", "G", "A♭", "A", "B♭", "B"]

// A free bar's first three modes, as multiples of its lowest, with how loud each is played.
const modes: List<(F64, F64)> = [(1.0, 0.4), (2.756, 0.06), (5.404, 0.02)]

// A browser allows sound only after a click, so this is made for the first note.
var audio: AudioContext? = none

pub view RingButton(pitch: F64) {
  <button type="button" class="small ring" on.click={ring(pitch)}>
    <Icon name={icons.volume_2}/>"Hear {note_name(pitch)}"
  </button>
}

// The nearest note at A440, and how many cents the pitch is from it.
fn note_name(pitch: F64) -> Text {
  cents_above_c0 = (1200.0 * (pitch / 440.0).log2()).round().to_int_clamped(-50_000, 50_000) + 5700
  semitones = (cents_above_c0 + 50).floor_div(100)
  note = "{note_names[semitones.floor_mod(12)]}{semitones.floor_div(12)}"
  off = cents_above_c0 - semitones * 100
  if off == 0 { note } else { "{note} {if off > 0 { "+" } else { "−" }}{off.abs()}¢" }
}

fn ring(pitch: F64) {
  if @audio is none and window.supports("AudioContext") { @audio = AudioContext() }
  context = @audio else return
  now = context.current_time
  for (multiple, loudness) in modes {
    tone = OscillatorNode(context, frequency: pitch * multiple)
    volume = GainNode(context)
    volume.gain.set_value_at_time(loudness, now)
    volume.gain.exponential_ramp_to_value_at_time(0.001, now + 1.2 / multiple)
    tone.connect(volume)
    volume.connect(context.destination)
    tone.start(now)
    tone.stop(now + 1.2)
  }
}
