// A routine's name and color stand for its moves, so they stay with them.
import test_tabs { BrowserTab, css, open_tab }
import ./page_helpers { NoScrolling, Silence, blank_page, lines_of, score, tap_in }
import ./state/speaker { Speaker }
import ./views/scrolling { Scrolling }

with test_tabs, Scrolling = NoScrolling {}, Speaker = Silence {}

// These make a routine of hops that's shorter than Showtime's own.
const nine_moves = "hwbl c hwbl"

// The number of a routine's color, which its calls and bands have to share with its card.
fn tint_of(tab: BrowserTab, name: Str) -> Int {
  classes = tab.attribute(css(".routine[aria-label='The routine {name}']"), "class") else ""
  tint = classes.words().list().filter_map(it => it.strip_prefix("tint-")?.to_int()).first()
    else panic("a routine has no color")
  for (part, text) in [(".call", "do {name}"), (".band", "{name}")] {
    expect tab.count(css("{part}:not(.tint-{tint})", text: text)) == 0
  }

  tint
}

fn rename(tab: BrowserTab, name: Str, typed: Str) {
  tab.click("Rename {name}")
  tab.type("Name this routine", typed)
  tab.click("Save")
}

fn check_showtime(tab: BrowserTab, first: Str, newcomer: Str) {
  expect score(tab) == "75 moves in 34 lines"
  expect lines_of(tab, "script-pip") == "do {first}, repeat 4, step, clap, step back, do {first}"
  expect lines_of(tab, "script-bo")
    .ends_with("wait, do {first}, do {newcomer}, clap, do {newcomer}")
  expect tint_of(tab, first) == 0 and tint_of(tab, newcomer) == 1
}

test "Boing stays Boing when a shorter routine of hops turns up, wherever the child goes next" {
  tab = open_tab("/")
  expect tint_of(tab, "Boing") == 0
  tap_in(tab, :bo, nine_moves)
  check_showtime(tab, "Boing", "Popcorn")
  for (away, back) in [("Undo", "Redo"), ("My dance", "Showtime")] {
    tab.click(away)
    tab.click(back)
    check_showtime(tab, "Boing", "Popcorn")
  }

  tab.reload()
  check_showtime(tab, "Boing", "Popcorn")
  check_showtime(open_tab("/"), "Boing", "Popcorn")
}

test "renaming one routine leaves the other's name, though a better one is now free" {
  tab = open_tab("/")
  tap_in(tab, :bo, nine_moves)
  rename(tab, "Boing", "Jelly")
  check_showtime(tab, "Jelly", "Popcorn")
}

test "a name that a child gave outranks a picked one, but takes no color" {
  tab = blank_page()
  tap_in(tab, :pip, nine_moves)
  rename(tab, "Boing", "Boing")
  tab.click("Showtime")
  tap_in(tab, :bo, nine_moves)
  check_showtime(tab, "Popcorn", "Boing")
}

test "six routines have six colors" {
  tab = open_tab(
    "/?dance=hsctwhsctlcbcrhcbcrwtlsbctlsb-ccwhlsccwhlbrwrtshrwrts-bwbltcbwblthsct-end"
  )
  expect score(tab) == "67 moves in 55 lines"
  names = ["Boing", "Hooray", "Whirlwind", "High Five", "Carousel", "Moonwalk"]
  expect names.map(name => tint_of(tab, name)) == [0, 1, 2, 3, 4, 5]
}
