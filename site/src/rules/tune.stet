// Each move has a note, so that a loop can be heard as well as seen.
import ./dance { Dance }
import ./moves { Dancer, Move }

// A tone slides from one pitch to another, in semitones from middle C.
pub type Sound = tone(from: Int, to: Int) | clap

// The notes are from a pentatonic scale, so that whatever the dancers do at once sounds well.
table sound_of(move: Move) -> Sound? {
  :step  => :tone(0, 0)
  :back  => :tone(-3, -3)
  :left  => :tone(4, 4)
  :right => :tone(2, 2)
  :hop   => :tone(0, 7)
  :twirl => :tone(12, 4)
  :clap  => :clap
  :wait  => none
}

table octave_of(dancer: Dancer) -> Int {
  :pip  => 0
  :bo   => -1
  :luna => 1
}

pub fn sounds_at(dance: Dance, beat: Int) -> List<Sound> {
  Dancer.all.filter_map(dancer => {
    shift = 12 * octave_of(dancer)
    match try sound_of(try dance.track(dancer).get(beat)) {
      :tone(from, to) => Sound.tone(from + shift, to + shift)
      :clap => Sound.clap
    }
  })
}

pub fn hertz(semitones: Int) -> F64 { 261.63 * 2.0.pow(F64(semitones) / 12.0) }

expect hertz(9).round() == 440.0

test "every move but a wait has its own sound, and each dancer their own octave" {
  sounds = Move.all.flat_map(move => sounds_at(Dance(pip: [move]), 0))
  expect sounds.size == 7
    and Set.of(sounds).size == 7
    and sounds_at(Dance(pip: [:wait]), 0).is_empty()
  expect sounds_at(Dance.spelled("s", bo: "s", luna: "s"), 0)
    == [:tone(0, 0), :tone(-12, -12), :tone(12, 12)]
}
