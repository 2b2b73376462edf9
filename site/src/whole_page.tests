// Holds the page to its rules for any dance, going only by what's on the screen.
import random
import test_tabs { BrowserTab, css, open_tab, wait }
import ./page_helpers {
  NoScrolling, Silence, marked, places, score, scrub_to, selected, swap_for, track, tracks,
}
import ./rules/helpers { Recipe }
import ./rules/link { to_link }
import ./rules/moves { Dancer, Move, spell }
import ./state/speaker { Speaker }
import ./views/scrolling { Scrolling }

with test_tabs, Scrolling = NoScrolling {}, Speaker = Silence {}

// A move that a reader of the program comes to, with the selectors of the lines that they're on,
// and of each loop's foot with the count that they'd have there.
data Reached {
  move: Move,
  lines: List<Text>,
  counts: List<(Text, Text)> = [],

  // Every line that they went through to get here, from the outside in. A loop's comes with its
  // round, and a call's with its routine, as a band would say them.
  path: List<(Text, Text)>,
}

// Follows the lines in the element at `parent`, as a child would with a finger.
fn follow(tab: BrowserTab, parent: Str) -> List<Reached> {
  var reached = List<Reached>()
  for place in 1..=tab.count(css("{parent} > ol > li")) {
    reached.append(follow_line(tab, "{parent} > ol > li:nth-child({place})"))
  }

  reached
}

fn follow_line(tab: BrowserTab, line: Str) -> List<Reached> {
  words = tab.texts(css("{line} > .line .words")).join("")
  if words.strip_prefix("repeat ")?.to_int() is some(times) {
    body = follow(tab, line)
    return List
      .filled_by(times, done => body.map(it => {
        Reached {
          ..it,
          counts: it.counts + [("{line} > .foot", "{done + 1} of {times}")],
          path: [("{line}", "time {done + 1} of {times} round a loop")] + it.path,
        }
      }))
      .flatten()
  }

  if words.strip_prefix("do ") is some(name) {
    routine =
      tab.texts(css(".routine h3")).find_where(title => title == name) else panic("no such routine")
    return follow(tab, "#routine-{routine}").map(it => Reached {
      ..it,
      lines: it.lines + ["{line}"],
      path: [("{line}", "{name}")] + it.path,
    })
  }

  move = Move.all.first_where(move => move.label == words) else panic("no such move")
  [Reached { move, lines: ["{line}"], path: [("{line}", "")] }]
}

fn check_highlight(tab: BrowserTab, dancer: Dancer, reached: Reached?) {
  (rider, count) = (".rider.dancer-{dancer.name}", ".count.dancer-{dancer.name}")
  expect tab.count(css(rider)) == (reached?.lines.size else 0)
  expect tab.count(css("{rider} .critter.dancer-{dancer.name}")) == tab.count(css(rider))
  expect tab.count(css(count)) == (reached?.counts.size else 0)
  here = reached else return
  for line in here.lines {
    expect tab.count(css("{line}.lit > [aria-current=true] ~ * {rider}")) == 1
  }

  for (foot, text) in here.counts {
    expect tab.texts(css("{foot} {count}")) == [text]
    expect tab.name_of(css("{foot} {count}")) == "{dancer.label} is on time {text}"
  }
}

// The first beat after `from` that's outside the round or the call that's `levels` deep there.
fn end_of_go(reached: [Reached], from: Size, levels: Size) -> Size {
  go = reached[from].path[..levels]
  from + (reached[from..].find_where(it => not it.path.starts_with(go)) else reached.size - from)
}

// There's a band for each round and each call in the outer two levels, and no other.
fn check_bands(tab: BrowserTab, dancer: Dancer, reached: [Reached], beat: Int) {
  var expected = 0
  for depth in 0..2 {
    var from = 0
    while from < reached.size {
      if reached[from].path.size <= depth + 1 {
        from += 1
        continue
      }

      to = end_of_go(reached, from, depth + 1)
      label = "{dancer.label}, beats {from + 1} to {to}: {reached[from].path[depth].1}"
      style = (tab.attribute(label, "style") else "").replace(" ", "")
      expect ["--from:{from};", "--size:{to - from};", "--depth:{depth};"].all(
        it => style.contains(it)
      )
      expect tab.count(css(".band.now[aria-label='{label}']"))
        == if from <= beat < to { 1 } else { 0 }
      expected += 1
      from = to
    }
  }

  expect tab.count(css("#lane-{dancer.name} .band")) == expected
}

fn check_the_rules(tab: BrowserTab, beats: [Int]) {
  lines = tab.count(css(".line")) + tab.count(css(".routine"))
  expect score(tab)
    == "{tab.count(css(".tile")).with_noun("move", "moves")} in {lines.with_noun("line", "lines")}"
  followed = Dancer.all.map(dancer => (dancer, follow(tab, "#script-{dancer.name}")))
  for (dancer, reached) in followed {
    expect spell(reached.map(it => it.move)) == track(tab, dancer)
  }

  for index, beat in beats {
    scrub_to(tab, min(F64(beat) + 0.5, 48.0))
    lit = followed.flat_map(((_, reached)) => reached.get(beat)?.lines else [])
    expect tab.count(css(".lit")) == Set.of(lit).size
    expect tab.count(css(".line[aria-current=true]")) == Set.of(lit).size
    for (dancer, reached) in followed {
      check_highlight(tab, dancer, reached.get(beat))
      if index == 0 { check_bands(tab, dancer, reached, beat) }
    }
  }
}

test "the program on the screen unfolds to the tiles, and is lit where the playhead is" (
  recipe: Recipe,
  beat: u8,
) {
  set_time_limit(120s)
  tab = open_tab("/?dance={to_link(recipe.dance(most: 24))}")
  check_the_rules(tab, [Int(beat) % 24])
}

test "each example's program unfolds to its tiles, and is lit at every beat" {
  set_time_limit(120s)
  tab = open_tab("/")
  tab.click(each("Showtime", "Follow the leader", "Spot the slips"))
  check_the_rules(tab, List.filled_by(26, beat => beat))
}

test "the fullest and most tangled program unfolds to its tiles, and is lit at the playhead" {
  set_time_limit(120s)
  pip = "hchhcchchhhccchcchhchchccchhhchcchhhhcchchcchhch"
  bo = "cchchhchhhchcccchhchcchhchchhhcchhccchchhchccchh"
  luna = "hhcchchccchhchhhhcchcchchhccchhchchhcchhhchcchcc"
  tab = open_tab("/?dance={pip}-{bo}-{luna}-end")
  wait(1s)
  check_the_rules(tab, [0, 17, 47, 48])
}

// Nested loops, a routine in a loop, loops in a routine, and a routine that calls another.
const nested_dance =
  "/?dance=whhhchhhcthhhchhhctslrbwslrbtslrbwslrbt-cslrbwslrbthhhchhhct-ttslrb-end"

test "the bands and the highlight go through routines that call routines" {
  set_time_limit(120s)
  tab = open_tab(nested_dance)
  expect tab.count(css(".routine .call")) > 0 and tab.count(css(".routine .loop .loop")) > 0
  check_the_rules(tab, [14, 2, 7, 26, 36])
}

test "tapping any line selects the tiles where the chosen dancer first does it" {
  set_time_limit(120s)
  tab = open_tab(nested_dance)
  dancer = each(Dancer.pip, Dancer.bo, Dancer.luna)
  tab.click("Add moves to {dancer.label}")
  reached = follow(tab, "#script-{dancer.name}")
  var tapped = Set<Text>()
  for from, it in reached {
    for depth, (line, _) in it.path {
      if tapped.has(line) { continue }
      tapped.add(line)
      tab.click(css("{line} > .line"))

      // A loop's line stands for all of its rounds.
      size =
        reached[from..end_of_go(reached, from, depth)].count(other => other.path[depth].0 == line)
      expect selected(tab, dancer) == List.filled_by(size, at => from + at + 1)
    }
  }
}

test "tapping any line marks each tile that a reader comes to through it, and counts the times" {
  set_time_limit(120s)
  tab = open_tab(nested_dance)
  followed = Dancer.all.map(dancer => (dancer, follow(tab, "#script-{dancer.name}")))
  lines = Set.of(followed.flat_map(it => it.1.flat_map(move => move.path.map(step => step.0))))
  for line in lines {
    tab.click(css("{line} > .line"))
    expect tab.count(css(".chosen")) == 1 and tab.count(css("{line} > .chosen")) == 1
    var times = Set<(Dancer, List<(Text, Text)>)>()
    for (dancer, reached) in followed {
      var beats = List<Int>()
      for beat, it in reached {
        depth = it.path.find_where(step => step.0 == line) else continue
        beats.push(beat + 1)
        times.add((dancer, it.path[..depth].list()))
      }

      expect marked(tab, dancer) == beats
    }

    expect places(tab) == if times.size > 1 { "in {times.size} places" } else { "" }
  }
}

// The lines of the scripts and the routines, without the routines' names.
fn shape(tab: BrowserTab) -> List<Text> {
  names = tab.texts(css(".routine h3"))
  tab.texts(css(".words")).map(words => match words.strip_prefix("do ") {
    some(name) => "do {names.find_where(it => it == name) else panic("no such routine")}"
    none => words
  })
}

test "after any run of edits to lines, the program is the one that its tracks would get from a link" {
  set_time_limit(120s)
  var rng = random.new(each(0..3))
  tab = open_tab(nested_dance)
  var steps = List<(List<Text>, List<Text>)>()
  for _ in 0..8 {
    before = (tracks(tab), tab.texts(css(".words, .routine h3")))
    reached = Dancer.all.flat_map(dancer => follow(tab, "#script-{dancer.name}"))
    path = reached[rng.below(reached.size)].path
    tab.click(css("{path[rng.below(path.size)].0} > .line"))
    match rng.below(7) {
      0 => tab.press_in(css("#routine-0 .use"), "enter")
      1 if tab.is_enabled("Swap") => swap_for(tab, :wait)
      else => tab.press(["a", "backspace", "+", "-", "c"][rng.below(5)])
    }

    if tracks(tab) != before.0 { steps.push(before) }
  }

  check_the_rules(tab, [3])
  expect shape(tab) == shape(open_tab("/?dance={tracks(tab).join("-")}-end", browser: "friend"))
  expect steps.size >= 3
  for before in reverse steps {
    tab.click("Undo")
    expect (tracks(tab), tab.texts(css(".words, .routine h3"))) == before
  }
}

test "the rules still hold after a toddler has had the mouse" {
  set_time_limit(120s)
  tab = open_tab("/")
  tab.run_random_steps(120)
  tab.press("escape")
  check_the_rules(tab, [0, 5, 11])
}
