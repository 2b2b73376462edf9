// A routine's name and color stand for its moves, so they stay with them.
import random { Rng }
import test_tabs { BrowserTab, css, open_tab }
import ./page_helpers { NoScrolling, Silence, blank_page, lines_of, score, tap_in, track }
import ./rules/dance { Dance }
import ./rules/fold { fold }
import ./rules/moves { Dancer, spell }
import ./state/speaker { Speaker }
import ./views/scrolling { Scrolling }

with test_tabs, Scrolling = NoScrolling {}, Speaker = Silence {}

// These make a routine of hops that's shorter than Showtime's own.
const nine_moves = "hwbl c hwbl"

// The number of a routine's color, which its calls and bands have to share with its card.
fn tint_of(tab: BrowserTab, name: Str) -> Int {
  classes = tab.attribute(css(".routine[aria-label='The routine {name}']"), "class") else ""
  tint = classes.words().list().filter_map(it => it.strip_prefix("tint-")?.to_int()).first()
    else panic("a routine has no color")
  for (part, text) in [(".call", "do {name}"), (".band", "{name}")] {
    expect tab.count(css("{part}:not(.tint-{tint})", text: text)) == 0
  }

  tint
}

fn rename(tab: BrowserTab, name: Str, typed: Str) {
  tab.click("Rename {name}")
  tab.type("Name this routine", typed)
  tab.click("Save")
}

fn check_showtime(tab: BrowserTab, first: Str, newcomer: Str) {
  expect score(tab) == "75 moves in 34 lines"
  expect lines_of(tab, "script-pip") == "do {first}, repeat 4, step, clap, step back, do {first}"
  expect lines_of(tab, "script-bo")
    .ends_with("wait, do {first}, do {newcomer}, clap, do {newcomer}")
  expect tint_of(tab, first) == 0 and tint_of(tab, newcomer) == 1
}

test "Boing stays Boing when a shorter routine of hops turns up, wherever the child goes next" {
  tab = open_tab("/")
  expect tint_of(tab, "Boing") == 0
  tap_in(tab, :bo, nine_moves)
  check_showtime(tab, "Boing", "Popcorn")
  for (away, back) in [("Undo", "Redo"), ("My dance", "Showtime")] {
    tab.click(away)
    tab.click(back)
    check_showtime(tab, "Boing", "Popcorn")
  }

  tab.reload()
  check_showtime(tab, "Boing", "Popcorn")
  check_showtime(open_tab("/"), "Boing", "Popcorn")
}

test "renaming one routine leaves the other's name, though a better one is now free" {
  tab = open_tab("/")
  tap_in(tab, :bo, nine_moves)
  rename(tab, "Boing", "Jelly")
  check_showtime(tab, "Jelly", "Popcorn")
}

test "a name that a child gave outranks a picked one, but takes no color" {
  tab = blank_page()
  tap_in(tab, :pip, nine_moves)
  rename(tab, "Boing", "Boing")
  tab.click("Showtime")
  tap_in(tab, :bo, nine_moves)
  check_showtime(tab, "Popcorn", "Boing")
}

test "six routines have six colors" {
  tab = open_tab(
    "/?dance=hsctwhsctlcbcrhcbcrwtlsbctlsb-ccwhlsccwhlbrwrtshrwrts-bwbltcbwblthsct-end"
  )
  expect score(tab) == "67 moves in 55 lines"
  names = ["Boing", "Hooray", "Whirlwind", "High Five", "Carousel", "Moonwalk"]
  expect names.map(name => tint_of(tab, name)) == [0, 1, 2, 3, 4, 5]
}

// The name and the color of each routine on the screen, by its moves.
type Seen = Map<Text, (Text, Int)>

fn look_at(tab: BrowserTab) -> Seen {
  dance = Dance.spelled(track(tab, :pip), bo: track(tab, :bo), luna: track(tab, :luna))
  names = tab.texts(css(".routine h3"))
  expect Set.of(names).size == names.size
  var seen = Seen()
  for routine, phrase in fold(dance).phrases {
    seen[spell(phrase)] = (copy names[routine], tint_of(tab, names[routine]))
  }

  seen
}

// These would all be called Boing. One routine can be a part of another.
const hop_phrases = ["hwbl", "hsht", "hrhwb", "hwblhst", "thbhlc"]

type Step = add | remove | undo | redo | rename | reload | look_away | new_tab

fn take_step(edit tab: BrowserTab, step: Step, edit rng: Rng) {
  dancer = Dancer.all[rng.below(Dancer.all.size)]
  match step {
    :add => tap_in(tab, dancer, hop_phrases[rng.below(hop_phrases.size)])
    :remove => if not track(tab, dancer).is_empty() {
      tab.press_in(css("#tile-{dancer.name}-{rng.below(track(tab, dancer).size)}"), "enter")
      tab.click("Remove")
    }
    :undo => tab.press("ctrl+z")
    :redo => tab.press("ctrl+shift+z")
    :rename => {
      names = tab.texts(css(".routine h3"))
      if not names.is_empty() {
        rename(tab, names[rng.below(names.size)], "Mine {rng.below(1000000)}")
      }
    }
    :reload => tab.reload()
    :look_away => for place in ["Follow the leader", "From a friend"] { tab.click(place) }
    :new_tab => tab = open_tab("/")
  }
}

test "whatever a child does, a routine that stays keeps its color, and any name but one they give" {
  set_time_limit(120s)
  var rng = random.new(each(0..6))
  first_tab = open_tab("/?dance=thbhlcsthbhlc-hrhwbchrhwb-hshtrhwblhst-end")
  var tab = copy first_tab, before = look_at(tab)
  for _ in 0..16 {
    step = if rng.below(2) == 0 { Step.add } else { Step.all[rng.below(Step.all.size)] }
    take_step(edit tab, step, edit rng)
    after = look_at(tab)
    for moves, (name, tint) in after {
      if before.get(moves) is some(was) {
        expect tint == was.1 and (name == was.0 or (step == :rename and name.starts_with("Mine")))
      } else if after.size <= 8 {
        expect after.count((_, other) => other.1 == tint) == 1
      }
    }

    before = after
  }

  expect look_at(first_tab) == before
}

test "Undo and Redo go back through the very names and colors that there were" {
  set_time_limit(120s)
  var rng = random.new(each(0..4))
  var tab = open_tab("/?dance=thbhlcsthbhlc-hrhwbchrhwb-hshtrhshtshwblchwbl-end")
  var seen: List<Seen> = [look_at(tab)]
  for _ in 0..6 {
    take_step(edit tab, :remove, edit rng)
    seen.push(look_at(tab))
  }

  for (key, expected) in [("ctrl+z", seen.reversed()), ("ctrl+shift+z", copy seen)] {
    for it in expected[1..] {
      tab.press(key)
      expect look_at(tab) == it
    }
  }
}
