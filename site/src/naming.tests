// A routine's name and color stand for its moves, so they stay with them.
import random { Rng }
import test_tabs { BrowserTab, css, open_blank_tab, open_tab, wait }
import ./page_helpers {
  NoScrolling, Silence, blank_page, choose, lines_of, open_with, rename, rewritten, score, swap_for,
  tap_in, track, tracks,
}
import ./rules/fold { fold }
import ./rules/link { from_link }
import ./rules/moves { Dancer, spell }
import ./state/speaker { Speaker }
import ./views/scrolling { Scrolling }

with test_tabs, Scrolling = NoScrolling {}, Speaker = Silence {}

// These make a routine of hops that's shorter than Showtime's own.
const nine_moves = "hwbl c hwbl"

// The number of a routine's color, which its calls and bands have to share with its card.
fn tint_of(tab: BrowserTab, name: Str) -> Int {
  classes = tab.attribute(css(".routine[aria-label='The routine {name}']"), "class") else ""
  tint = classes.words().list().filter_map(it => it.strip_prefix("tint-")?.to_int()).first()
    else panic("a routine has no color")
  for (part, text) in [(".call", "do {name}"), (".band", "{name}")] {
    expect tab.count(css("{part}:not(.tint-{tint})", text: text)) == 0
  }

  tint
}

test "a routine keeps the name it's given, even if it goes and comes back" {
  tab = blank_page()
  tap_in(tab, :pip, "hshc w hshc")
  rename(tab, "Boing", " Jelly legs ")
  tab.click("Remove")
  expect tab.is_visible("No routines yet")
  tab.reload()
  tap_in(tab, :pip, "c")
  expect lines_of(tab, "script-pip") == "do Jelly legs, wait, do Jelly legs"
  rename(tab, "Jelly legs", "")
  expect tab.texts(css(".routine h3")) == ["Boing"]
}

test "two routines can't be given one name, and Cancel changes nothing" {
  tab = blank_page()
  tap_in(tab, :pip, "hshc w hshc")
  tap_in(tab, :bo, "tbtl r tbtl")
  tab.click("Rename Whirlwind")
  tab.type("Name this routine", "Boing")
  expect tab.is_disabled("Save") and tab.is_visible("Another routine has that name.")
  tab.type("Name this routine", "Spinny")
  tab.click("Cancel")
  expect lines_of(tab, "script-bo") == "do Whirlwind, turn right, do Whirlwind"
}

test "two routines can't be given names that differ only by a space, which would look alike" {
  tab = blank_page()
  tap_in(tab, :pip, "hshc w hshc")
  tap_in(tab, :bo, "tbtl r tbtl")
  rename(tab, "Boing", "Jelly legs")
  tab.click("Rename Whirlwind")
  tab.type("Name this routine", "Jelly  legs")
  expect tab.is_disabled("Save") and tab.is_visible("Another routine has that name.")
}

test "a routine's name holds in every dance in this browser, but doesn't go in a link" {
  tab = blank_page()
  tap_in(tab, :pip, "hshc w hshc")
  rename(tab, "Boing", "Jelly")
  tab.click("Share")
  expect tab.copied()?.ends_with("/?dance=hshcwhshc---end") == true

  tab.visit("/?dance=-thshc-hshc-end")
  expect lines_of(tab, "script-bo") == "twirl, do Jelly"
  friend = open_tab("/?dance=hshcwhshc---end", browser: "friend")
  expect lines_of(friend, "script-pip") == "do Boing, wait, do Boing"
}

fn check_showtime(tab: BrowserTab, first: Str, newcomer: Str) {
  expect score(tab) == "75 moves in 34 lines"
  expect lines_of(tab, "script-pip") == "do {first}, repeat 4, step, clap, step back, do {first}"
  expect lines_of(tab, "script-bo")
    .ends_with("wait, do {first}, do {newcomer}, clap, do {newcomer}")
  expect tint_of(tab, first) == 0 and tint_of(tab, newcomer) == 1
}

test "Boing stays Boing when a shorter routine of hops turns up, wherever the child goes next" {
  tab = open_tab("/")
  expect tint_of(tab, "Boing") == 0
  tap_in(tab, :bo, nine_moves)
  check_showtime(tab, "Boing", "Popcorn")
  for (away, back) in [("Undo", "Redo"), ("My dance", "Showtime")] {
    tab.click(away)
    tab.click(back)
    check_showtime(tab, "Boing", "Popcorn")
  }

  tab.reload()
  check_showtime(tab, "Boing", "Popcorn")
  check_showtime(open_tab("/"), "Boing", "Popcorn")
}

test "renaming one routine leaves the other's name, though a better one is now free" {
  tab = open_tab("/")
  tap_in(tab, :bo, nine_moves)
  rename(tab, "Boing", "Jelly")
  check_showtime(tab, "Jelly", "Popcorn")
}

test "a name that a child gave outranks a picked one, but takes no color" {
  tab = blank_page()
  tap_in(tab, :pip, nine_moves)
  rename(tab, "Boing", "Boing")
  tab.click("Showtime")
  tap_in(tab, :bo, nine_moves)
  check_showtime(tab, "Popcorn", "Boing")

  // Popcorn is in the program throughout, so it doesn't take its old name back.
  tab.click("Undo")
  expect tab.texts(css(".routine h3")).has("Popcorn") and tint_of(tab, "Popcorn") == 0
  tab.click("Redo")
  check_showtime(tab, "Popcorn", "Boing")
}

test "a name that was outranked from another dance changes just once" {
  tab = open_tab("/")
  tap_in(tab, :bo, nine_moves)
  other = if each(false, true) { open_tab("/") } else { copy tab }
  other.click("My dance")
  tap_in(other, :pip, nine_moves)
  rename(other, "Boing", "Boing")
  tab.click("Showtime")
  check_showtime(tab, "Popcorn", "Boing")
  wait(1s)
  other.click("My dance")
  rename(other, "Boing", "Jelly")
  tab.click("Showtime")
  check_showtime(tab, "Popcorn", "Jelly")
}

// Pip has Boing, and Bo has Popcorn, which is longer.
const two_routines = "/?dance=hwblchwbl-hshtrchshtr--end"

test "a dance that has only been looked at keeps its names when one is given elsewhere" {
  tab = open_blank_tab()
  if each(false, true) {
    tab.visit(two_routines)
  } else {
    tab.store(
      :local,
      "dances",
      `{"dances":{"shared":{"tracks":[["hop","wait","back","left","clap","hop","wait","back","left"],`
        + `["hop","step","hop","twirl","right"],["hop","step","hop","twirl","right"]]}},"last_open":"shared"}`,
    )
    tab.visit("/")
  }

  expect tab.texts(css(".routine h3")) == ["Boing", "Popcorn"]
  tab.click("My dance")
  tap_in(tab, :pip, nine_moves)
  rename(tab, "Boing", "Jelly")
  tab.click("From a friend")
  expect tab.texts(css(".routine h3")) == ["Jelly", "Popcorn"]
}

test "Start over goes back to the first names and colors, and Undo takes that back too" {
  tab = open_tab(two_routines)
  tab.click("Remove")
  expect tab.texts(css(".routine h3")) == ["Popcorn"]
  tap_in(tab, :luna, "hhtbs c hhtbs")
  tap_in(tab, :pip, "l")
  edited = look_at(tab)
  expect edited["hhtbs"] == ("Boing", 0) and edited["hwbl"] == ("Leapfrog", 2)
  tab.click("Start over")
  fresh = look_at(tab)
  expect fresh == look_at(open_tab(two_routines, browser: "friend"))
  if each(false, true) { tab.reload() }
  tab.click("Undo")
  expect look_at(tab) == edited
  tab.click("Redo")
  expect look_at(tab) == fresh
}

test "of two routines that were given one name in two dances, the newcomer takes a number" {
  tab = blank_page()
  tap_in(tab, :pip, nine_moves)
  rename(tab, "Boing", "Jelly")
  tab.click("Showtime")
  rename(tab, "Boing", "Jelly")
  tap_in(tab, :bo, nine_moves)
  check_showtime(tab, "Jelly", "Jelly 2")
  rename(tab, "Jelly", "")
  check_showtime(tab, "Boing", "Jelly 2")
  rename(tab, "Jelly 2", "Jelly")
  check_showtime(tab, "Boing", "Jelly")
}

test "six routines have six colors" {
  tab = open_tab(
    "/?dance=hsctwhsctlcbcrhcbcrwtlsbctlsb-ccwhlsccwhlbrwrtshrwrts-bwbltcbwblthsct-end"
  )
  expect score(tab) == "67 moves in 55 lines"
  names = ["Boing", "Hooray", "Whirlwind", "High Five", "Carousel", "Moonwalk"]
  expect names.map(name => tint_of(tab, name)) == [0, 1, 2, 3, 4, 5]
}

// The name and the color of each routine on the screen, by its moves.
type Seen = Map<Text, (Text, Int)>

fn look_at(tab: BrowserTab) -> Seen {
  // The link is much quicker to read than the tiles.
  tab.click("Share")
  dance = from_link((tab.copied() else "").cut('=').1 else "") else panic("the link has no dance")
  names = tab.texts(css(".routine h3"))
  expect Set.of(names).size == names.size
  var seen = Seen()
  for routine, phrase in fold(dance).phrases {
    seen[spell(phrase)] = (copy names[routine], tint_of(tab, names[routine]))
  }

  seen
}

// These would all be called Boing. One routine can be a part of another.
const hop_phrases = ["hwbl", "hsht", "hrhwb", "hwblhst", "thbhlc"]

type Step = remove | undo | redo | rename | reload | look_away | new_tab

fn take_step(edit tab: BrowserTab, step: Step, edit rng: Rng) {
  match step {
    :remove => {
      dancer = Dancer.all[rng.below(Dancer.all.size)].name
      tiles = tab.count(css("#lane-{dancer} .tile"))
      tab.press_in(css("#tile-{dancer}-{rng.below(tiles)}"), "enter")
      tab.click("Remove")
    }
    :undo => tab.press("ctrl+z")
    :redo => tab.press("ctrl+shift+z")
    :rename => {
      names = tab.texts(css(".routine h3"))
      rename(tab, names[rng.below(names.size)], "Mine {rng.below(1000000)}")
    }
    :reload => tab.reload()
    :look_away => for place in ["Follow the leader", "From a friend"] { tab.click(place) }
    :new_tab => tab = open_tab("/")
  }
}

fn check_against(edit before: Seen, tab: BrowserTab, was_renamed: Bool = false) {
  after = look_at(tab)
  for moves, (name, tint) in after {
    if before.get(moves) is some(was) {
      expect tint == was.1 and (name == was.0 or (was_renamed and name.starts_with("Mine")))
    } else {
      expect after.count((_, other) => other.1 == tint) == 1
    }
  }

  before = after
}

test "whatever a child does, a routine that stays keeps its color, and any name but one they give" {
  set_time_limit(120s)
  var rng = random.new(each(0..3))
  first_tab = open_tab("/?dance=thbhlcsthbhlc-hrhwbchrhwb-hshtrhwblhst-end")
  var tab = copy first_tab, seen = look_at(tab)
  for _ in 0..6 {
    dancer = Dancer.all[rng.below(Dancer.all.size)]
    for letter in hop_phrases[rng.below(hop_phrases.size)].chars {
      tap_in(tab, dancer, "{letter}")
      check_against(edit seen, tab)
    }

    for _ in 0..2 {
      step = Step.all[rng.below(Step.all.size)]
      take_step(edit tab, step, edit rng)
      check_against(edit seen, tab, was_renamed: step == :rename)
    }
  }

  expect look_at(first_tab) == seen
}

test "Undo and Redo go back through the very names and colors that there were" {
  set_time_limit(120s)
  var rng = random.new(each(0..4))
  var tab = open_tab("/?dance=thbhlcsthbhlc-hrhwbchrhwb-hshtrhshtshwblchwbl-end")
  var seen: List<Seen> = [look_at(tab)]
  for _ in 0..6 {
    take_step(edit tab, :remove, edit rng)
    seen.push(look_at(tab))
  }

  for (key, expected) in [("ctrl+z", seen.reversed()), ("ctrl+shift+z", copy seen)] {
    for it in expected[1..] {
      tab.press(key)
      expect look_at(tab) == it
    }
  }
}

fn make_jelly_wait(tab: BrowserTab) {
  tab.click("Showtime")
  rename(tab, "Boing", "Jelly")
  choose(tab, "routine-0", "clap")
  swap_for(tab, :wait)
}

fn check_only_routine(tab: BrowserTab, moves: Str, name: Str, tint: Int = 0) {
  seen = look_at(tab)
  expect seen.size == 1 and seen.get(moves) == ("{name}", tint)
}

test "a child's name follows an edit to a line, in that dance alone" {
  tab = open_tab("/")
  make_jelly_wait(tab)
  check_only_routine(tab, "hhhwt", "Jelly")
  tab.click("Undo")
  check_only_routine(tab, "hhhct", "Jelly")
  tab.click("Redo")
  check_only_routine(tab, "hhhwt", "Jelly")
  tab.reload()
  check_only_routine(tab, "hhhwt", "Jelly")
  check_only_routine(open_tab("/"), "hhhwt", "Jelly")
  for (moves, name) in [("hhhct", "Jelly"), ("hhhwt", "Boing")] {
    tab.visit("/?dance={moves}-{moves}--end")
    expect lines_of(tab, "script-pip") == "do {name}"
  }

  tab.click("Showtime")
  check_only_routine(tab, "hhhwt", "Jelly")
  tab.click("Start over")
  tab.reload()
  tab.click("Undo")
  check_only_routine(tab, "hhhwt", "Jelly")
}

test "a name that has followed goes on following, and the old moves take a number if they return" {
  tab = open_tab("/")
  make_jelly_wait(tab)
  tab.click("Again")
  tab.reload()
  tap_in(tab, :bo, "b hhhct l hhhct")
  seen = look_at(tab)
  expect seen["hhhwwt"] == ("Jelly", 0) and seen["hhhct"] == ("Jelly 2", 1)
}

test "a name that has followed an edit can be changed, or blanked to have one picked" {
  tab = open_tab("/")
  make_jelly_wait(tab)
  (typed, shown) = each(("", "Boing"), ("Wobble", "Wobble"))
  rename(tab, "Jelly", typed)
  check_only_routine(tab, "hhhwt", shown)
  tab.click("Undo")
  check_only_routine(tab, "hhhct", "Jelly")
  tab.click("Redo")
  tab.reload()
  check_only_routine(tab, "hhhwt", shown)
}

test "a name that had followed an edit comes back from a saved Start over, and can be blanked" {
  tab = open_with(
    `{"dances":{"mine":{"tracks":[[],[],[]]}},"last_open":"mine",`
      + `"set_aside":{"mine":{"tracks":[["hop","step","hop","wait"],["hop","step","hop","wait"],[]]}},`
      + `"badges_set_aside":{"mine":[{"moves":"hshw","name":"Jelly","tint":3,"is_inherited":true}]},`
      + `"routine_names":{"hshc":"Jelly"}}`
  )
  expect tab.attribute("My dance", "aria-pressed") == "true" and tracks(tab) == ["", "", ""]
  expect tab.count(css(".toast")) == 0
  tab.click("Undo")
  expect tracks(tab) == ["hshw", "hshw", ""]
  check_only_routine(tab, "hshw", "Jelly", tint: 3)
  rename(tab, "Jelly", "")
  check_only_routine(tab, "hshw", "Boing", tint: 3)
}

test "a name that a child has given to a routine's new moves wins over one that would follow" {
  tab = open_tab("/?dance=hhhwt-hhhwt--end")
  rename(tab, "Boing", "Wobble")
  make_jelly_wait(tab)
  check_only_routine(tab, "hhhwt", "Wobble")
  tab.click("Undo")
  check_only_routine(tab, "hhhct", "Jelly")
}

test "the routines that call an edited one keep their names and colors too" {
  tab = open_tab("/?dance=hctblhctbr-hctblhctbr-hctbw-end")
  choose(tab, "routine-0", "hop")
  swap_for(tab, :clap)
  expect tracks(tab) == ["cctblcctbr", "cctblcctbr", "cctbw"] and score(tab).ends_with(" 14 lines")
  seen = look_at(tab)
  expect seen["cctb"] == ("Boing", 0) and seen["cctblcctbr"] == ("Popcorn", 1)
}

test "a routine that already had the new moves keeps its own name and color" {
  tab = open_tab("/?dance=hsctwhsct-hlctbhlct--end")
  before = look_at(tab)
  expect score(tab) == "18 moves in 16 lines" and before["hsct"] == ("Boing", 0)
  choose(tab, "routine-0", "step")
  swap_for(tab, :left)
  expect track(tab, :pip) == "hlctwhlct" and score(tab) == "18 moves in 11 lines"
  expect tab.is_visible(rewritten)
  check_only_routine(tab, "hlct", "Popcorn", tint: 1)
  tab.click("Undo")
  expect look_at(tab) == before
}

test "if the new moves were those of a routine that changes too, both follow, and Undo takes both back" {
  tab = open_tab("/?dance=ssbssbblbssbssbb-ssbbbssbbbssbblb--end")
  before = look_at(tab)
  choose(tab, "routine-0", "step back")
  tab.click("Again")
  after = look_at(tab)
  expect after["ssbb"] == before["ssb"] and after["ssbbb"] == before["ssbb"]

  // A step that changes nothing mustn't make Undo forget what followed.
  swap_for(tab, :back)
  for (step, expected) in [("Undo", before), ("Redo", after), ("Undo", before)] {
    tab.click(step)
    expect look_at(tab) == expected
  }
}
