// The market's few sounds, all played on one small wooden xylophone.
import browser
import storage

import ./art/caper { seconds_a_jump }
import ./rules/game { Raid }

live muted = storage.slot("muted", false)
pub live is_on = not @muted.value

// A browser allows sound only after a click or a key press, so this is made for the first note.
var audio: AudioContext? = none

pub fn toggle() {
  stop()
  @muted.set(@is_on)
}

// A note is a number of semitones above middle C, and then the seconds until the next note.
type Tune = List<(Int, F64)>

pub fn placed() { play([(0, 0.06), (7, 0.0)]) }
pub fn refused() { play([(-8, 0.1), (-9, 0.0)]) }

// The tune is longer on a busier day.
pub fn trade(sold: Int) {
  melody = [12, 16, 19, 16, 21, 19, 16, 14, 12, 14, 16, 19, 24, 21, 19, 24]
  play(melody[..min(4 + sold / 5, melody.size)].map(note => (note, 0.16)))
}

// He tiptoes up the scale, a note to a jump, and ends on a laugh or a sigh.
pub fn raid(outcome: Raid) {
  tiptoe = List.filled_by(outcome.route.size, jump => (2 * jump - 3, seconds_a_jump))
  ending = if outcome.stolen > 0 { [19, 16, 21, 19, 16] } else { [7, 6, 5, 4, -8] }
  play(tiptoe + ending.map(note => (note, 0.17)))
}

pub fn stop() { play.stop() }

action play(tune: Tune) {
  restart if running

  if not @is_on { return }
  for (note, seconds) in tune {
    strike(261.63 * (F64(note) / 12.0).exp2())
    await sleep(Duration.from_ms((seconds * 1000.0).to_int_clamped()))
  }
}

fn strike(frequency: F64) {
  if @audio is none and window.supports("AudioContext") { @audio = AudioContext() }
  context = @audio else return
  now = context.current_time
  tone = OscillatorNode(context, frequency: frequency, type: :triangle)
  volume = GainNode(context)
  volume.gain.set_value_at_time(0.14, now)
  volume.gain.exponential_ramp_to_value_at_time(0.001, now + 0.35)
  tone.connect(volume)
  volume.connect(context.destination)
  tone.start(now)
  tone.stop(now + 0.35)
}
