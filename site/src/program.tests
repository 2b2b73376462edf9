import test_tabs { css, open_tab }
import ./page_helpers {
  NoScrolling, Silence, blank_page, choose, lines_of, said, score, swap_for, tap_in, track, tracks,
}
import ./state/speaker { Speaker }
import ./views/scrolling { Scrolling }

with test_tabs, Scrolling = NoScrolling {}, Speaker = Silence {}

test "a loop appears at the third hop, and goes when that's removed" {
  tab = blank_page()
  expect score(tab) == "0 moves in 0 lines"
  tap_in(tab, :pip, "hh")
  expect lines_of(tab, "script-pip") == "hop, hop" and score(tab) == "2 moves in 2 lines"
  tab.click("Add hop")
  expect lines_of(tab, "script-pip") == "repeat 3, hop" and score(tab) == "3 moves in 2 lines"
  tab.click("Remove")
  expect lines_of(tab, "script-pip") == "hop, hop"
}

test "loops are drawn inside one another" {
  tab = blank_page()
  tap_in(tab, :bo, "sssr sssr c")
  expect lines_of(tab, "script-bo") == "repeat 2, repeat 3, step, turn right, clap"
  expect tab.texts(css(".loop > ol .words")) == ["repeat 3", "step", "turn right"]
  expect tab.texts(css(".loop .loop > ol .words")) == ["step"]
  expect score(tab) == "9 moves in 5 lines"
}

test "moves that two dancers share get a name once that's shorter" {
  tab = blank_page()
  tap_in(tab, :pip, "hshc")
  tap_in(tab, :luna, "whsh")
  expect tab.is_visible("No routines yet") and score(tab) == "8 moves in 8 lines"
  tab.click("Add clap")
  expect tab.texts(css(".routine h3")) == ["Boing"] and not tab.is_visible("No routines yet")
  expect lines_of(tab, "routine-0") == "hop, step, hop, clap"
  expect lines_of(tab, "script-pip") == "do Boing"
    and lines_of(tab, "script-luna") == "wait, do Boing"
  expect score(tab) == "9 moves in 8 lines"
}

test "a routine can be added to another dancer's track" {
  tab = blank_page()
  tap_in(tab, :pip, "hshc w hshc")
  tab.click("Add moves to Luna")
  tab.press_in("Add Boing", "enter")
  expect track(tab, :luna) == "hshc" and lines_of(tab, "script-luna") == "do Boing"
}

test "the example in README.md runs as it's shown" {
  tab = open_tab("/?dance=hhhct-hhhctw-hhhcthhhcthhhct-end")
  expect score(tab) == "26 moves in 10 lines" and tab.texts(css(".routine h3")) == ["Boing"]
  expect ["script-pip", "script-bo", "script-luna", "routine-0"].map(id => lines_of(tab, id))
    == ["do Boing", "do Boing, wait", "repeat 3, do Boing", "repeat 3, hop, clap, twirl"]
  tab.click("In words")
  expect said(tab) == [
    "Pip: do Boing.",
    "Bo: do Boing, wait.",
    "Luna: do Boing 3 times.",
    "Boing: hop 3 times, clap, twirl.",
  ]
  tab.click("Close")
  choose(tab, "routine-0", "clap")
  swap_for(tab, :step)
  expect tracks(tab) == ["hhhst", "hhhstw", "hhhst".repeat(3)]
}
