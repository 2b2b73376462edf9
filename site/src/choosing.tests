// Tapping a line chooses it, until the child turns to something else.
import test_tabs { BrowserTab, css, open_tab, wait }
import ./page_helpers {
  NoScrolling, Silence, choose, chosen, marked, places, rename, scrub_to, selected, tap_in, tracks,
}
import ./rules/moves { Dancer }
import ./state/speaker { Speaker }
import ./views/scrolling { Scrolling }

with test_tabs, Scrolling = NoScrolling {}, Speaker = Silence {}

fn check_boings_clap(tab: BrowserTab) {
  expect chosen(tab) == "clap" and places(tab) == "in 5 places"
  expect Dancer.all.map(dancer => marked(tab, dancer)) == [[4, 21], [21], [4, 21]]
}

test "a routine's line is marked in every call, and playing, scrubbing or renaming keeps it" {
  tab = open_tab("/")
  choose(tab, "routine-0", "clap")
  check_boings_clap(tab)
  expect selected(tab, :pip) == [4]
  tab.click("Play")
  wait(2s)
  scrub_to(tab, 9.5)
  tab.press_in("Playhead", "right")
  tab.click("Back to the start")
  tab.click("Swap")
  for key in ["down", "escape"] { tab.press(key) }
  rename(tab, "Boing", "Jelly")
  check_boings_clap(tab)
}

test "a line that's done once is marked, with no count of places" {
  tab = open_tab("/")
  choose(tab, "script-bo", "do Boing")
  expect chosen(tab) == "do Boing" and places(tab) == ""
  expect marked(tab, :bo) == [18, 19, 20, 21, 22] and tab.count(css(".marked")) == 5
}

test "selecting anything else, or changing the dance in another way, ends the choice" {
  set_time_limit(120s)
  tab = open_tab("/")
  tap_in(tab, :luna, "w")
  tab.click("Add moves to Pip")
  wait(2s)
  for (is_key, it) in [
    (true, "escape"), (true, "left"), (true, "down"), (true, "shift+right"),
    (false, "Pip, beat 4: clap"), (false, "Pip, beats 1 to 5: Boing"), (false, "Add moves to Pip"),
    (false, "Show me"), (false, "Change it"), (false, "Undo"), (false, "Redo"),
    (false, "Start over"), (false, "My dance"),
  ] {
    choose(tab, "routine-0", "clap")
    check_boings_clap(tab)
    if is_key { tab.press(it) } else { tab.click(it) }
    expect chosen(tab) == "" and places(tab) == "" and tab.count(css(".marked")) == 0
  }
}

test "another tab's change to this dance ends the choice, but a change to another dance doesn't" {
  (tab, other) = (open_tab("/"), open_tab("/"))
  choose(tab, "routine-0", "clap")
  other.click("My dance")
  tap_in(other, :bo, "h")
  check_boings_clap(tab)
  other.click("Showtime")
  tap_in(other, :bo, "h")
  expect chosen(tab) == "" and tab.count(css(".marked")) == 0
}

test "a click on the empty part of a track ends the choice, and moves then go at that track's end" {
  tab = open_tab("/?dance=hct-sb--end")
  choose(tab, "script-pip", "hop")
  expect chosen(tab) == "hop"
  tab.point_at(css("#lane-bo"), 400.0, 20.0)
  tab.pointer_down()
  tab.pointer_up()
  expect chosen(tab) == ""
  tab.click("Add wait")
  expect tracks(tab) == ["hct", "sbw", ""]
}
