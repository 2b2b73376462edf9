import test_tabs { BrowserTab, css, wait }
import ./page_helpers { NoScrolling, Silence, beat, blank_page, lines_of, scrub_to, tap_in }
import ./state/speaker { Speaker }
import ./views/scrolling { Scrolling }

with test_tabs, Scrolling = NoScrolling {}, Speaker = Silence {}

// The lines that a dancer is on, in their script and then in the routines.
fn lit_for(tab: BrowserTab, name: Str) -> List<Text> {
  tab.texts(css(".lit:has(.rider.dancer-{name}) .words"))
}

// A dancer's loop counts. An inner loop's is drawn above the outer one's.
fn counts_for(tab: BrowserTab, name: Str) -> List<Text> { tab.texts(css(".count.dancer-{name}")) }

test "the lit line and the loop counts follow the playhead" {
  tab = blank_page()
  tap_in(tab, :pip, "w sssr sssr c")
  for (time, line, counts) in [
    (0.0, "wait", ""),
    (1.0, "step", "1 of 3, 1 of 2"),
    (3.95, "step", "3 of 3, 1 of 2"),
    (4.0, "turn right", "1 of 2"),
    (6.5, "step", "2 of 3, 2 of 2"),
    (9.5, "clap", ""),
    (10.0, "", ""),
  ] {
    scrub_to(tab, time)
    expect lit_for(tab, "pip").join(", ") == line and counts_for(tab, "pip").join(", ") == counts
  }
}

test "dancers in one routine each have their own line and count" {
  tab = blank_page()
  tap_in(tab, :pip, "hhhh ct")
  tap_in(tab, :bo, "ww hhhh ct")
  expect lines_of(tab, "routine-0") == "repeat 4, hop, clap, twirl"
  scrub_to(tab, 3.5)
  expect counts_for(tab, "pip") == ["4 of 4"] and counts_for(tab, "bo") == ["2 of 4"]
  scrub_to(tab, 5.5)
  expect lit_for(tab, "pip") == ["do Boing", "twirl"] and lit_for(tab, "bo") == ["do Boing", "hop"]
  scrub_to(tab, 6.5)
  expect lit_for(tab, "pip").is_empty() and lit_for(tab, "bo") == ["do Boing", "clap"]
}

test "of two lines that say the same, only the one that's being done is lit" {
  tab = blank_page()
  tap_in(tab, :pip, "hch")
  scrub_to(tab, 2.5)
  expect tab.count(css(".lit")) == 1 and tab.count(css("#script-pip li:nth-child(3).lit")) == 1
}

test "the count keeps up while the dance plays, and through an edit" {
  tab = blank_page()
  tap_in(tab, :luna, "hhhhh")
  tab.click("Back to the start")
  tab.click("Play")
  wait(1250ms)
  expect beat(tab) == "Beat 3 of 5" and counts_for(tab, "luna") == ["3 of 5"]
  tab.click("Add hop")
  expect counts_for(tab, "luna") == ["3 of 6"]
}
