// Whatever a child does in one dance, every dance stays as they left it.
import random
import test_tabs { BrowserTab, open_tab }
import ./page_helpers { NoScrolling, Silence, blank_page, tap_in, track }
import ./rules/moves { Move }
import ./state/speaker { Speaker }
import ./views/scrolling { Scrolling }

with test_tabs, Scrolling = NoScrolling {}, Speaker = Silence {}

// Each dance comes with these moves for Pip, and is opened by a button or a link.
table Place | pip: Str                | way_in: Str {
  mine      | ""                      | "My dance"
  example   | "hhhsctbhhhsctbhhhsctb" | "Follow the leader"
  from_ada  | "h"                     | "/?dance=h---end"
  from_ben  | "tc"                    | "/?dance=tc---end"
}

fn go_to(tab: BrowserTab, place: Place) {
  if place.way_in.starts_with("/") { tab.visit(place.way_in) } else { tab.click(place.way_in) }
}

// Each visit loads a page, so the runs come from a few seeds, where generated ones took minutes.
test "every dance keeps its moves, through any run of links, tabs and reloads" {
  set_time_limit(120s)
  var rng = random.new(each(0..6))
  var expected = Map.of(Place.all, place => (place, "{place.pip}"))
  tabs = [open_tab("/"), open_tab("/")]
  for _ in 0..10 {
    tab = tabs[rng.below(tabs.size)]
    place = Place.all[rng.below(Place.all.size)]
    added = Move.all[rng.below(Move.all.size)].letter
    go_to(tab, place)
    tap_in(tab, :pip, added)
    expected[place] += added
    expect track(tab, :pip) == expected[place]
    if rng.below(2) == 0 { tab.reload() }
  }

  for place, moves in expected {
    go_to(tabs[0], place)
    expect track(tabs[0], :pip) == moves
  }
}

type Detour = reload | other_dance | link | other_tab

test "Undo brings back any dance that was started over, wherever the child has been since" {
  set_time_limit(120s)
  place = each(Place.mine, Place.example, Place.from_ada)
  var tab = open_tab("/")
  go_to(tab, place)
  tap_in(tab, :bo, "wc")
  tab.click("Start over")
  match each(Detour.reload, Detour.other_dance, Detour.link, Detour.other_tab) {
    :reload => tab.reload()
    :other_dance => tab.click("Showtime")
    :link => go_to(tab, :from_ben)
    :other_tab => tab = open_tab("/")
  }

  go_to(tab, place)
  expect tab.is_enabled("Undo")
  was = track(tab, :bo)
  tab.click("Undo")
  tab.reload()
  expect track(tab, :pip) == place.pip and track(tab, :bo) == was + "wc"

  // Undo isn't offered where it would swap a dance that's being worked on for an old one.
  expect tab.is_disabled("Undo")
}

test "the Start over that Undo and Redo have come back to is the one that's taken back later" {
  tab = blank_page()
  for moves in ["hct", "w"] {
    tap_in(tab, :pip, moves)
    tab.click("Start over")
  }

  for _ in 0..2 { tab.click("Undo") }
  if each(false, true) {
    tab.click("Undo")
    tab.click("Redo")
  }

  expect track(tab, :pip) == ""
  if each(false, true) { tab.reload() } else { tab.click("Showtime") }
  tab.click("My dance")
  tab.click("Undo")
  expect track(tab, :pip) == "hct"
}
