// The playhead, and what moves it.
import storage
import ../rules/dance { Stretch }
import ../rules/marks { marks_at }
import ../rules/pose
import ../rules/tune
import ./speaker { Speaker }
import ./studio

pub table Tempo | label: Str | beats_a_second: F64 {
  slow          | "Slow"     | 1.0
  medium        | "Medium"   | 2.0
  fast          | "Fast"     | 4.0
}

// `showing` plays up to a time and pauses there, to show a move that was just placed or picked.
type Motion = paused | playing | showing(until: F64)

var motion = Motion.paused
var wanted_time = 0.0

// How often the playhead has been put somewhere, even if it was there already.
pub var jumps = 0
pub var tempo = Tempo.medium

live sound = storage.slot("sound", true)
pub live has_sound = @sound.value

live end = F64(studio.dance.beats())

// The playhead, in beats. It stays within the dance when an edit makes that shorter.
pub live time = min(@wanted_time, @end)
pub live beat: Size = @time.to_int_clamped(0, studio.dance.beats())
pub live marks = marks_at(studio.program, @beat)
pub live is_playing = @motion == :playing
pub live is_showing = @motion is :showing(_)
pub live is_moving = @motion != :paused

pub fn set_tempo(next: Tempo) { @tempo = next }

pub fn toggle_sound() {
  @sound.set(not @has_sound)
  wake_the_sound()
}

pub fn play_or_pause() {
  if @is_playing { return scrub(@time) }
  @wanted_time = if @time >= @end - 1.0 + pose.settled { 0.0 } else { @time }
  set_moving(:playing)
}

pub fn scrub(to: F64) {
  @wanted_time = to.clamp(0.0, @end)
  @jumps += 1
  @motion = :paused
}

// Has the dancers do these beats. While the whole dance is playing, that carries on instead.
pub fn show(stretch: Stretch) {
  if @is_playing { return }
  scrub(F64(stretch.from))
  if stretch.size() > 0 { set_moving(:showing(F64(stretch.to) - 1.0 + pose.settled)) }
}

// The first note comes in a later frame, which is too late to wake the sound.
fn set_moving(how: Motion) {
  @motion = how
  wake_the_sound()
}

fn wake_the_sound() {
  if @has_sound { Speaker.wake() }
}

task advance {
  run while @is_moving

  var last_frame = await Window.next_frame()
  loop {
    now = await Window.next_frame()

    // A hidden tab gets no frames, so the gap is limited.
    seconds = min(now - last_frame, 100.0) / 1000.0
    last_frame = now
    stop = if @motion is :showing(until) { min(until, @end) } else { @end }
    was = @time
    @wanted_time = min(was + seconds * @tempo.beats_a_second, stop)
    if was.ceil() < @wanted_time { sound_beat() }
    if @wanted_time == stop { @motion = :paused }
  }
}

fn sound_beat() {
  if not @has_sound { return }
  for sound in tune.sounds_at(studio.dance, @beat) { Speaker.play(sound) }
}
