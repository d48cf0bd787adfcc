// The band, and the sounds of throws and catches.
import storage
import ./parade { Outcome }
import ./speaker { Note, Speaker }
import ./tune

live muting = storage.slot("throws-from-the-float-muted", false)
pub live is_muted = @muting.value

pub fn toggle() { @muting.set(not @is_muted) }

// Plays whatever the band has to play between these two moments of the parade, so it stops when the
// parade does.
pub fn march(from: F64, to: F64) {
  beat = (to / tune.beat_seconds).to_int_clamped()
  if beat == (from / tune.beat_seconds).to_int_clamped() { return }
  if tune.melody_at(beat) is some(pitch) { play(pitch + 12, 0.5, volume: 0.045) }
  if tune.bass_at(beat) is some(pitch) { play(pitch, 0.25, volume: 0.08) }
}

pub fn throw() { play(7, 0.2, volume: 0.1, slide: 14) }

pub fn come_down(outcome: Outcome) {
  match outcome {
    :pleased(_) => arpeggio([19, 24, 28], 0.07)
    :repeat(_) => arpeggio([7, 4], 0.1)
    :dropped => play(-10, 0.18, volume: 0.25, slide: -12)
  }
}

pub fn fanfare() { arpeggio([7, 12, 16, 19, 16, 19, 24], 0.12) }

fn arpeggio(pitches: [Int], gap: F64) {
  for i, pitch in pitches { play(pitch, 0.45, volume: 0.12, delay: F64(i) * gap) }
}

fn play(pitch: Int, seconds: F64, volume: F64 = 0.1, delay: F64 = 0.0, slide: Int = 0) {
  if not @is_muted { Speaker.play(Note { pitch, seconds, volume, delay, slide }) }
}
