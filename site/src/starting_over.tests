// If Undo would take back a Start over, it takes back that same one after an interruption.
import random
import test_tabs { BrowserTab, css, open_tab }
import ./page_helpers { NoScrolling, Silence, tap_in }
import ./state/speaker { Speaker }
import ./views/scrolling { Scrolling }

with test_tabs, Scrolling = NoScrolling {}, Speaker = Silence {}

// The program's lines say which moves there are, and what the routines are called.
fn shown(tab: BrowserTab) -> List<Text> { tab.texts(css(".words")) }

// What was saved after a step. If Undo would take back a Start over then, `taken` is what it took.
data Moment { saved: Text, taken: List<Text>? }

// A turn left for Luna makes a routine, which would be Boing if the names were picked afresh.
const link = "/?dance=hhhct-hhhct-hwblchwb-end"

// Goes back and forth through several Start overs, with a list of steps for a model of Undo.
fn wander(seed: Int) -> List<Moment> {
  var rng = random.new(seed), moments = List<Moment>()
  var undone = List<List<Text>?>(), done = List<List<Text>?>()
  tab = open_tab(link)
  while moments.size < 24 {
    button = ["Add", "Start over", "Start over", "Undo", "Undo", "Redo"][rng.below(6)]
    if button != "Add" and tab.is_disabled(button) { continue }
    match button {
      "Undo" => undone.push(done.pop() else panic("Undo is on with no step"))
      "Redo" => done.push(undone.pop() else panic("Redo is on with no step"))
      else => {
        done.push(if button == "Add" { none } else { shown(tab) })
        undone = []
      }
    }

    if button == "Add" {
      tap_in(tab, :luna, ["l", "w", "t"][rng.below(3)])
    } else {
      tab.click(button)
    }

    saved = tab.stored(:unsent, "dances") else panic("nothing is saved")
    moments.push(Moment { saved, taken: done.last() else none })
  }

  moments
}

fn reload_from(tab: BrowserTab, moment: Moment) {
  tab.store(:unsent, "dances", moment.saved, is_heard: false)
  tab.reload()
}

test "a reload or a look at another dance keeps the Start over, after any run of steps" {
  set_time_limit(120s)
  tab = open_tab("/", browser: "later")
  for at, moment in wander(each(0..6)) {
    taken = moment.taken else continue
    reload_from(tab, moment)
    if at % 2 == 0 {
      for dance in ["Showtime", "From a friend"] { tab.click(dance) }
    }

    tab.click("Undo")
    expect shown(tab) == taken
  }
}

// The page opens on whichever save had reached the disk, and hears of the latest a moment later.
test "so does a crash, whichever earlier save the page opens on" {
  set_time_limit(120s)
  tab = open_tab("/", browser: "later")
  moments = wander(each(0..3))
  for at, moment in moments {
    taken = moment.taken else continue
    reload_from(tab, moments[0])
    for earlier in moments[..at] {
      tab.store(:unsent, "dances", earlier.saved)
      tab.store(:unsent, "dances", moment.saved)
      tab.click("Undo")
      expect shown(tab) == taken
    }
  }
}

test "another tab's work on another dance leaves Undo and Redo as they were" {
  (tab, other) = (open_tab(link), open_tab("/"))
  other.click("My dance")
  tap_in(tab, :luna, "l")
  taken = shown(tab)
  tab.click("Start over")
  for button in ["Undo", "Undo", "Redo", "Redo"] {
    tap_in(other, :pip, "h")
    tab.click(button)
  }

  tab.click("Undo")
  expect shown(tab) == taken
}
