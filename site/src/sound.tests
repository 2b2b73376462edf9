import test_tabs { wait }
import ./page_helpers { NoScrolling, blank_page, scrub_to, tap_in }
import ./rules/tune { Sound }
import ./state/speaker { Speaker }
import ./views/scrolling { Scrolling }

// The page's speaker records onto a tape, which the test can play back.
port Tape {
  record(sound: Sound)
  heard() -> List<Sound>
}

data BlankTape { sounds: List<Sound> = [] }

BlankTape is Tape {
  fn record(edit self, sound: Sound) { @sounds.push(sound) }
  fn heard(self) -> List<Sound> { @sounds }
}

data Recorder {}

Recorder is Speaker {
  fn wake(self) {}
  fn play(self, sound: Sound) { Tape.record(sound) }
}

with test_tabs, Scrolling = NoScrolling {}, Tape = BlankTape {}, Speaker = Recorder {}

test "each beat sounds once, but not while scrubbing or with the sound off" {
  tab = blank_page()
  tab.click("Sound")
  tap_in(tab, :pip, "sswc")
  tap_in(tab, :bo, "h")
  wait(1s)
  tab.reload()
  expect tab.attribute("Sound", "aria-pressed") == "false"
  tab.click("Sound")
  scrub_to(tab, 1.5)
  tab.click("Back to the start")
  expect Tape.heard().is_empty()
  tab.click("Play")
  wait(3s)
  expect Tape.heard() == [:tone(0, 0), :tone(-12, -5), :tone(0, 0), :clap]
}
