// The only way that the page makes a sound. It's a port so that a test can listen.
import browser

const middle_c = 261.63

// `pitch` is in semitones above middle C, and `slide` is how many of them the note bends by.
pub data Note { pitch: Int, seconds: F64, volume: F64, delay: F64 = 0.0, slide: Int = 0 }

pub port Speaker {
  play(note: Note)
}

// A browser allows sound only after a click or a key press, so this is made for the first note.
var audio: AudioContext? = none

pub data BrowserSpeaker {}

pub BrowserSpeaker is Speaker {
  fn play(self, note: Note) {
    if speaker.audio is none and window.supports("AudioContext") { speaker.audio = AudioContext() }
    context = speaker.audio else return
    start = context.current_time + note.delay
    end = start + note.seconds

    tone = OscillatorNode(context, type: :triangle)
    tone.frequency.set_value_at_time(frequency(note.pitch), start)
    tone.frequency.exponential_ramp_to_value_at_time(frequency(note.pitch + note.slide), end)
    envelope = GainNode(context, gain: 0.0)
    envelope.gain.set_value_at_time(0.0, start)
    envelope.gain.linear_ramp_to_value_at_time(note.volume, start + 0.012)
    envelope.gain.exponential_ramp_to_value_at_time(0.001, end)

    tone.connect(envelope)
    envelope.connect(context.destination)
    tone.start(start)
    tone.stop(end)
  }
}

fn frequency(pitch: Int) -> F64 { middle_c * (F64(pitch) / 12.0).exp2() }
