// Whatever a child does in one dance, every dance stays as they left it.
import test_tabs { BrowserTab, open_tab }
import ./page_helpers { NoScrolling, Silence, tap_in, track }
import ./rules/moves { Move }
import ./state/speaker { Speaker }
import ./views/scrolling { Scrolling }

with test_tabs, Scrolling = NoScrolling {}, Speaker = Silence {}

// Each dance comes with these moves for Pip, and is opened by a button or a link.
table Place | pip: Str                | way_in: Str {
  mine      | ""                      | "My dance"
  example   | "hhhsctbhhhsctbhhhsctb" | "Follow the leader"
  from_ada  | "h"                     | "/?dance=h---end"
  from_ben  | "tc"                    | "/?dance=tc---end"
}

fn go_to(tab: BrowserTab, place: Place) {
  if place.way_in.starts_with("/") { tab.visit(place.way_in) } else { tab.click(place.way_in) }
}

data Visit { place: Place, in_second_tab: Bool, added: Move, then_reloads: Bool }

test "every dance keeps its moves, through any run of links, tabs and reloads" (
  visits: List<Visit>,
) {
  set_time_limit(120s)
  tabs = [open_tab("/"), open_tab("/")]
  var expected = Map.of(Place.all, place => (place, "{place.pip}"))
  for visit in visits.first_items(6) {
    tab = tabs[if visit.in_second_tab { 1 } else { 0 }]
    go_to(tab, visit.place)
    tap_in(tab, :pip, visit.added.letter)
    expected[visit.place] += visit.added.letter
    expect track(tab, :pip) == expected[visit.place]
    if visit.then_reloads { tab.reload() }
  }

  for place, moves in expected {
    go_to(tabs[0], place)
    expect track(tabs[0], :pip) == moves
  }
}
