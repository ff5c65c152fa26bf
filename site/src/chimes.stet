// The sound of glass. Each position has its own note, so a word that's laid in order is a scale.
import browser
import storage
import ./rules/bench { Bench }
import ./rules/runs { Run }
import ./rules/table { Table }

// A pentatonic scale from C5, in hertz, in which no two notes clash.
const scale = [523.3, 587.3, 659.3, 784.0, 880.0, 1046.5, 1174.7, 1318.5]

live muted = storage.slot("muted", false)
pub live is_on = not @muted.value

// A browser allows sound only after a click or a key press, so this is made for the first note.
var audio: AudioContext? = none

pub fn toggle() { @muted.set(@is_on) }

// A step rings for a new word, or else for a pane from the rack, and also if it's the last.
pub fn for_step(before: Table, after: Bench, words_made: [Run], is_finished: Bool) {
  known = runs.words_made(before).map(run => run.text())
  if is_finished { for_window() }
  if words_made.first_where(run => not known.has(run.text())) is some(word) {
    for_word(word.panes.size)
  } else if before.loose().first_where(id => after.table.place_of(id) is not none) is some(id) {
    for_pane(after.table.panes[id].number(after.axis))
  }
}

fn for_pane(number: Int) { ring(note(number), delay: 0.0, length: 0.35) }

fn for_word(size: Int) {
  for k in 0..size { ring(note(k + 1), delay: 0.055 * F64(k), length: 0.7) }
}

// This peal is timed to meet the sun as it comes out.
fn for_window() {
  for k, number in [1, 3, 4, 6, 5, 4, 6, 8] {
    ring(note(number) / 2.0, delay: 1.2 + 0.24 * F64(k), length: 3.0)
  }
}

fn note(number: Int) -> F64 { scale[(number - 1).floor_mod(scale.size)] }

// Struck glass has a faint overtone, well out of tune with its note.
fn ring(frequency: F64, delay: F64 = 0.0, length: F64 = 1.0) {
  if not @is_on { return }
  if @audio is none and window.supports("AudioContext") { @audio = AudioContext() }
  context = @audio else return
  start = context.current_time + delay
  for (ratio, loudness) in [(1.0, 0.07), (2.76, 0.012)] {
    tone = OscillatorNode(context, frequency: frequency * ratio, type: :sine)
    volume = GainNode(context)
    volume.gain.set_value_at_time(loudness, start)
    volume.gain.exponential_ramp_to_value_at_time(0.0001, start + length)
    tone.connect(volume)
    volume.connect(context.destination)
    tone.start(start)
    tone.stop(start + length)
  }
}
