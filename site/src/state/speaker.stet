// Makes sounds with Web Audio. It's a port so that a test can listen in.
import browser
import ../rules/tune { Sound, hertz }

pub port Speaker {
  play(sound: Sound)
}

pub data BrowserSpeaker {}

pub BrowserSpeaker is Speaker {
  fn play(self, sound: Sound) { make(sound) }
}

// A browser allows sound only after a click or a key press, so this is made for the first note.
var audio: AudioContext? = none

fn make(sound: Sound) {
  if @audio is none and window.supports("AudioContext") { @audio = AudioContext() }
  context = @audio else return
  match sound {
    :tone(from, to) => ring(context, :triangle, hertz(from), hertz(to), 0.16, 0.4)

    // A few short tones that don't go together are enough to sound like a clap.
    :clap => for pitch in [811.0, 1187.0, 1733.0, 2459.0] {
      ring(context, :square, pitch, 0.7 * pitch, 0.025, 0.09)
    }
  }
}

fn ring(
  context: AudioContext,
  wave: OscillatorType,
  from: F64,
  to: F64,
  loudness: F64,
  seconds: F64,
) {
  now = context.current_time
  tone = OscillatorNode(context, type: wave)
  tone.frequency.set_value_at_time(from, now)
  tone.frequency.exponential_ramp_to_value_at_time(to, now + seconds / 2.0)
  volume = GainNode(context)
  volume.gain.set_value_at_time(loudness, now)
  volume.gain.exponential_ramp_to_value_at_time(0.001, now + seconds)
  tone.connect(volume)
  volume.connect(context.destination)
  tone.start(now)
  tone.stop(now + seconds)
}
