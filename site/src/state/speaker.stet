// Makes sounds with Web Audio. It's a port so that a test can listen in.
import browser
import ../rules/tune { Sound, hertz }

pub port Speaker {
  // A browser may allow this only while it's handling a tap or a key press.
  wake()
  play(sound: Sound)
}

pub data BrowserSpeaker {}

pub BrowserSpeaker is Speaker {
  fn wake(self) { wake_audio() }
  fn play(self, sound: Sound) { make(sound) }
}

var audio: AudioContext? = none
var woken_at = Clock.monotonic()

const time_to_wake = 1s

// A browser that won't wake the audio may never answer, so the next tap has to ask again.
action wake_audio() {
  restart if running

  if not window.supports("AudioContext") { return }
  if @audio is none or @audio?.state == :closed { @audio = AudioContext() }
  context = @audio else return
  @woken_at = Clock.monotonic()
  await context.resume() catch e { Log.line("The audio didn't wake: {e}") }
}

fn make(sound: Sound) {
  context = @audio else return

  // The audio's clock stops while it sleeps, so notes would pile up and all sound when it woke.
  if context.state != :running and Clock.monotonic() - @woken_at > time_to_wake { return }
  match sound {
    :tone(from, to) => ring(context, :triangle, hertz(from), hertz(to), 0.16, 0.4)

    // A few short tones that don't go together are enough to sound like a clap.
    :clap => for pitch in [811.0, 1187.0, 1733.0, 2459.0] {
      ring(context, :square, pitch, 0.7 * pitch, 0.025, 0.09)
    }
  }
}

fn ring(
  context: AudioContext,
  wave: OscillatorType,
  from: F64,
  to: F64,
  loudness: F64,
  seconds: F64,
) {
  now = context.current_time
  tone = OscillatorNode(context, type: wave)
  tone.frequency.set_value_at_time(from, now)
  tone.frequency.exponential_ramp_to_value_at_time(to, now + seconds / 2.0)
  volume = GainNode(context)
  volume.gain.set_value_at_time(loudness, now)
  volume.gain.exponential_ramp_to_value_at_time(0.001, now + seconds)
  tone.connect(volume)
  volume.connect(context.destination)
  tone.start(now)
  tone.stop(now + seconds)
}
