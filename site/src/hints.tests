import test_tabs { BrowserTab, css, open_tab, wait }
import ./page_helpers { NoScrolling, Silence, blank_page, lines_of, score, selected, tap_in, track }
import ./state/speaker { Speaker }
import ./views/scrolling { Scrolling }

with test_tabs, Scrolling = NoScrolling {}, Speaker = Silence {}

fn hint(tab: BrowserTab) -> Text {
  wait(1s)
  tab.texts(css("#hint.found p")).join("")
}

test "the first screen has nested loops, a routine and a hint" {
  tab = open_tab("/")
  expect lines_of(tab, "script-bo") == "repeat 4, repeat 3, step, turn right, wait, do Boing"
  expect lines_of(tab, "routine-0") == "repeat 3, hop, clap, twirl"
  wait(1s)
  expect tab.has_text(css("#hint"), "Swap Luna's “hop” on beat 16 for “step”")
}

test "three hints mend the three slips" {
  tab = open_tab("/")
  tab.click("Spot the slips")
  for _ in 0..3 {
    wait(1s)
    tab.click("Change it")
  }

  expect track(tab, :pip) == "sshl".repeat(6) and track(tab, :bo) == "bcst".repeat(6)
  expect track(tab, :luna) == "hhhrsc".repeat(4) and score(tab) == "72 moves in 16 lines"
}

test "a hint shows where the slip is, and keeps its promise" {
  tab = blank_page()
  tap_in(tab, :bo, "slh slh srh slh slh")
  expect hint(tab)
    == "Almost a repeat! Swap Bo's “turn right” on beat 8 for “turn left”, and 10 lines become 4."
  expect tab.has_text(css("#score"), "in 10 lines") and tab.count(css("#lane-bo #bulb")) == 1
  expect tab.attribute(css("#bulb"), "style")?.replace(" ", "").contains("--at:7;") == true
  tab.click("Show me")
  expect selected(tab, :bo) == [8]
  tab.click("Change it")
  expect lines_of(tab, "script-bo") == "repeat 5, step, turn left, hop"
  expect score(tab) == "15 moves in 4 lines" and hint(tab) == "" and tab.count(css("#bulb")) == 0
  tab.click("Undo")
  expect track(tab, :bo) == "slhslhsrhslhslh"
}

test "a hint can add a move or take one out" {
  tab = blank_page()
  tap_in(tab, :pip, "slhc slhc slh")
  expect hint(tab) == "Almost a repeat! Give Pip an extra “clap” on beat 12, and 8 lines become 5."
  bulb = (tab.attribute(css("#bulb"), "style") else "").replace(" ", "")
  expect bulb.contains("--at:11;") and bulb.contains("--size:0;")
  tab.click("Change it")
  tap_in(tab, :pip, "w slhc slhc slhc")
  expect hint(tab) == "Almost a repeat! Take out Pip's “wait” on beat 13, and 9 lines become 5."
  tab.click("Change it")
  expect track(tab, :pip) == "slhc".repeat(6)
}

test "the other hints come round in turn" {
  tab = blank_page()
  tap_in(tab, :pip, "slhctb")
  tap_in(tab, :luna, "slwctb")
  expect hint(tab).contains("Pip's “hop” on beat 3 for “wait”, and 12 lines become 9")
  tab.click("Another hint")
  expect hint(tab).contains("Luna's “wait” on beat 3 for “hop”")
  tab.click("Another hint")
  expect hint(tab).contains("Pip's “hop”")
}

test "a hint goes the moment that the dance changes" {
  tab = blank_page()
  tap_in(tab, :bo, "slh slh srh slh slh")
  wait(1s)
  expect tab.is_visible("Change it")
  tab.click("Remove")
  expect not tab.is_visible("Change it") and tab.count(css("#bulb")) == 0
}

test "after an edit, the hint that saves the most is offered first again" {
  tab = blank_page()
  tap_in(tab, :pip, "slh slh srh slh slh")
  tap_in(tab, :bo, "tbc tbc w tbc tbc")
  expect hint(tab).contains("Swap Pip's")
  tab.click("Another hint")
  expect hint(tab).contains("Take out Bo's")
  tap_in(tab, :luna, "w")
  expect hint(tab).contains("Swap Pip's")
}
