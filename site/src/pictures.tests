// A tile has no words, so its picture and its color are all that a child has to read.
import codec
import sha256 { sha256 }
import test_tabs { BrowserTab, css, open_tab }
import ./page_helpers { NoScrolling, Silence }
import ./rules/moves { Move }
import ./state/speaker { Speaker }
import ./views/scrolling { Scrolling }

with test_tabs, Scrolling = NoScrolling {}, Speaker = Silence {}

// The start of a hash of each outline, which was checked by eye. If a picture is meant to change,
// look at a screenshot before you put its new hash here.
table picture_of(move: Move) -> Str {
  :step  => "182c2e07"  // an arrow that points up
  :back  => "dbfdc5ba"  // an arrow that points down
  :left  => "5915230a"  // an arrow that bends left
  :right => "07d3577c"  // an arrow that bends right
  :hop   => "d9db84f9"  // a rabbit
  :twirl => "9a1c251f"  // a tornado
  :clap  => "1b68fb21"  // a hand
  :wait  => "a5e4f8e3"  // an hourglass
}

fn check_shows(tab: BrowserTab, selector: Str, move: Move) {
  outline = tab.attribute(css("{selector} svg path"), "d") else ""
  expect codec.hex(sha256(outline.bytes)).first_bytes(8) == picture_of(move)

  // The class is what gives it the move's color.
  expect tab.is_visible(css("{selector}.move-{move.name} svg"))
}

test "a move has its own picture on a tile, in the program, the palette and the menu" {
  tab = open_tab("/?dance=sblrhtcw---end")
  for beat, move in Move.all {
    check_shows(tab, "#tile-pip-{beat}", move)
    check_shows(tab, "#script-pip li:nth-child({beat + 1}) .line", move)
    check_shows(tab, ".piece[aria-label='Add {move.label}']", move)
  }

  tab.press_in("Pip, beat 1: step", "enter")
  tab.click("Swap")
  for move in Move.all {
    check_shows(tab, "[aria-label='Swap for {move.label}'] .swatch", move)
  }
}

test "the pictures move up when a tile is removed" {
  tab = open_tab("/?dance=sblrhtcw---end")
  tab.press_in("Pip, beat 1: step", "enter")
  tab.click("Remove")
  for beat, move in Move.all[1..] { check_shows(tab, "#tile-pip-{beat}", move) }
}

test "moves keep their pictures while they're carried" {
  tab = open_tab("/?dance=slr---end")
  tab.press_in("Pip, beat 2: turn left", "enter")
  tab.press("shift+right")
  tab.point_at("Pip, beat 2: turn left", 15.0, 15.0)
  tab.pointer_down()
  tab.point_at(css("#lane-bo"), 20.0, 20.0)
  expect tab.count(css(".carried .swatch")) == 2
  check_shows(tab, ".carried .swatch:nth-child(1)", :left)
  check_shows(tab, ".carried .swatch:nth-child(2)", :right)
}
