import test_tabs { css, wait }
import ./page_helpers { NoScrolling, Silence, blank_page, lines_of, scrub_to, selected, tap_in }
import ./state/speaker { Speaker }
import ./views/scrolling { Scrolling }

with test_tabs, Scrolling = NoScrolling {}, Speaker = Silence {}

test "bands count a loop's rounds and name a routine, and light up under the playhead" {
  tab = blank_page()
  tap_in(tab, :pip, "w hshc hshc hshc")
  tap_in(tab, :bo, "hshc")
  expect tab.texts(css("#lane-pip .band")) == ["1", "Boing", "2", "Boing", "3", "Boing"]
  scrub_to(tab, 5.0)
  expect tab.texts(css(".band.now")) == ["2", "Boing"]
  tile = tab.bounding_box("Pip, beat 6: hop")
  band = tab.bounding_box("Pip, beats 6 to 9: time 2 of 3 round a loop")
  expect band.x == tile.x and band.width == tile.width + 3.0 * 40.0
}

test "doing one round again adds one to the loop" {
  tab = blank_page()
  tap_in(tab, :pip, "sl sl c")
  tab.click("Pip, beats 1 to 2: time 1 of 2 round a loop")
  tab.click("Again")
  expect lines_of(tab, "script-pip") == "repeat 3, step, turn left, clap"
}

test "tapping a line selects its moves, and the dancer does them" {
  tab = blank_page()
  tap_in(tab, :pip, "hshc")
  tap_in(tab, :bo, "w ttt hshc")
  tab.click(css("#script-bo .line", text: "repeat 3"))
  expect selected(tab, :bo) == [2, 3, 4]
  tab.click(css("#routine-0 .line", text: "step"))
  expect selected(tab, :bo) == [6]
  wait(2s)
  expect tab.texts(css(".lit .words")) == ["do Boing", "step"]
}
