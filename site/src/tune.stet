// The band's tune, "When the Saints Go Marching In". Pitches are in semitones above middle C.

pub const beat_seconds = 0.3

// Each letter is a beat, and a dot is one on which no note starts.
const melody = ".CEFG....CEFG....CEFG.E.C.E.D....EEDC..CE.GGGF....EFG.E.C.D.C..."

// The chord's root for each bar of four beats.
const roots = "CCCCCCCGGCCFFCGC"

table pitch(letter: u8) -> Int? {
  'C'  => 0
  'D'  => 2
  'E'  => 4
  'F'  => 5
  'G'  => 7
  else => none
}

pub fn melody_at(beat: Int) -> Int? { pitch(melody[beat.floor_mod(melody.size)]) }

// The tuba goes between the root and the fifth below it, on every other beat.
pub fn bass_at(beat: Int) -> Int? {
  root = try pitch(roots[beat.floor_div(4).floor_mod(roots.size)])
  match beat.floor_mod(4) {
    0 => root - 12
    2 => root - 17
    else => none
  }
}

expect melody.size == 4 * roots.size
expect [0, 1, 4, 65].map(melody_at) == [none, some(0), some(7), some(0)]
expect [0, 1, 2, 28].map(bass_at) == [some(-12), none, some(-17), some(-5)]
