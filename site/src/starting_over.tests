// Start over puts a dance back to how it came. If Undo would take that back, it takes back that
// same one after an interruption.
import random
import test_tabs { BrowserTab, css, open_tab }
import ./page_helpers { Destination, NoScrolling, Silence, blank_page, go_to, tap_in, track }
import ./state/speaker { Speaker }
import ./views/scrolling { Scrolling }

with test_tabs, Scrolling = NoScrolling {}, Speaker = Silence {}

test "starting over can be undone" {
  tab = blank_page()
  expect tab.is_disabled("Start over")
  tap_in(tab, :pip, "hc")
  tab.click("Start over")
  expect track(tab, :pip) == ""
  tab.click("My dance")
  tab.click("Undo")
  expect track(tab, :pip) == "hc"
}

test "starting over can be undone after a look at another dance" {
  tab = blank_page()
  tap_in(tab, :pip, "hc")
  tab.click("Start over")
  tab.click("Showtime")
  tab.click("My dance")
  expect tab.is_enabled("Undo")
  tab.click("Undo")
  expect track(tab, :pip) == "hc"
}

test "starting an example over brings back its own moves" {
  tab = open_tab("/")
  tab.click("Follow the leader")
  tap_in(tab, :pip, "w")
  tab.click("Start over")
  expect track(tab, :pip) == "hhhsctb".repeat(3) and tab.is_disabled("Start over")
}

test "starting a friend's dance over brings back the moves that they sent" {
  tab = open_tab("/?dance=h---end")
  tap_in(tab, :bo, "ccc")
  tab.click("Start over")
  expect track(tab, :pip) == "h" and track(tab, :bo) == "" and tab.is_disabled("Start over")
}

type Detour = reload | other_dance | link | other_tab

test "Undo brings back any dance that was started over, wherever the child has been since" {
  set_time_limit(120s)
  dance = each(Destination.mine, Destination.example, Destination.from_ada)
  var tab = open_tab("/")
  go_to(tab, dance)
  tap_in(tab, :bo, "wc")
  tab.click("Start over")
  match each(Detour.reload, Detour.other_dance, Detour.link, Detour.other_tab) {
    :reload => tab.reload()
    :other_dance => tab.click("Showtime")
    :link => go_to(tab, :from_ben)
    :other_tab => tab = open_tab("/")
  }

  go_to(tab, dance)
  expect tab.is_enabled("Undo")
  was = track(tab, :bo)
  tab.click("Undo")
  tab.reload()
  expect track(tab, :pip) == dance.pip and track(tab, :bo) == was + "wc"

  // Undo isn't offered where it would swap a dance that's being worked on for an old one.
  expect tab.is_disabled("Undo")
}

test "the Start over that Undo and Redo have come back to is the one that's taken back later" {
  tab = blank_page()
  for moves in ["hct", "w"] {
    tap_in(tab, :pip, moves)
    tab.click("Start over")
  }

  for _ in 0..2 { tab.click("Undo") }
  if each(false, true) {
    tab.click("Undo")
    tab.click("Redo")
  }

  expect track(tab, :pip) == ""
  if each(false, true) { tab.reload() } else { tab.click("Showtime") }
  tab.click("My dance")
  tab.click("Undo")
  expect track(tab, :pip) == "hct"
}

// The program's lines say which moves there are, and what the routines are called.
fn shown(tab: BrowserTab) -> List<Text> { tab.texts(css(".words")) }

// What was saved after a step. If Undo would take back a Start over then, `taken` is what it took.
data Moment { saved: Text, taken: List<Text>? }

// A turn left for Luna makes a routine, which would be Boing if the names were picked afresh.
const link = "/?dance=hhhct-hhhct-hwblchwb-end"

// Goes back and forth through several Start overs, with a list of steps for a model of Undo.
fn wander(seed: Int) -> List<Moment> {
  var rng = random.new(seed), moments = List<Moment>()
  var undone = List<List<Text>?>(), done = List<List<Text>?>()
  tab = open_tab(link)
  while moments.size < 24 {
    button = ["Add", "Start over", "Start over", "Undo", "Undo", "Redo"][rng.below(6)]
    if button != "Add" and tab.is_disabled(button) { continue }
    match button {
      "Undo" => undone.push(done.pop() else panic("Undo is on with no step"))
      "Redo" => done.push(undone.pop() else panic("Redo is on with no step"))
      else => {
        done.push(if button == "Add" { none } else { shown(tab) })
        undone = []
      }
    }

    if button == "Add" {
      tap_in(tab, :luna, ["l", "w", "t"][rng.below(3)])
    } else {
      tab.click(button)
    }

    saved = tab.stored(:unsent, "dances") else panic("nothing is saved")
    moments.push(Moment { saved, taken: done.last() else none })
  }

  moments
}

fn reload_from(tab: BrowserTab, moment: Moment) {
  tab.store(:unsent, "dances", moment.saved, is_heard: false)
  tab.reload()
}

test "a reload or a look at another dance keeps the Start over, after any run of steps" {
  set_time_limit(120s)
  tab = open_tab("/", browser: "later")
  for at, moment in wander(each(0..6)) {
    taken = moment.taken else continue
    reload_from(tab, moment)
    if at % 2 == 0 {
      for dance in ["Showtime", "From a friend"] { tab.click(dance) }
    }

    tab.click("Undo")
    expect shown(tab) == taken
  }
}

// The page opens on whichever save had reached the disk, and hears of the latest a moment later.
test "a crash keeps the Start over, whichever earlier save the page opens on" {
  set_time_limit(120s)
  tab = open_tab("/", browser: "later")
  moments = wander(each(0..3))
  for at, moment in moments {
    taken = moment.taken else continue
    reload_from(tab, moments[0])
    for earlier in moments[..at] {
      tab.store(:unsent, "dances", earlier.saved)
      tab.store(:unsent, "dances", moment.saved)
      tab.click("Undo")
      expect shown(tab) == taken
    }
  }
}

test "another tab's work on another dance leaves Undo and Redo as they were" {
  (tab, other) = (open_tab(link), open_tab("/"))
  other.click("My dance")
  tap_in(tab, :luna, "l")
  taken = shown(tab)
  tab.click("Start over")
  for button in ["Undo", "Undo", "Redo", "Redo"] {
    tap_in(other, :pip, "h")
    tab.click(button)
  }

  tab.click("Undo")
  expect shown(tab) == taken
}
