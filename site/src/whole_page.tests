// Holds the page to its rules for any dance, going only by what's on the screen.
import test_tabs { BrowserTab, css, open_tab, wait }
import ./page_helpers { NoScrolling, Silence, score, scrub_to, track }
import ./rules/helpers { Recipe }
import ./rules/link { to_link }
import ./rules/moves { Dancer, Move, spell }
import ./state/speaker { Speaker }
import ./views/scrolling { Scrolling }

with test_tabs, Scrolling = NoScrolling {}, Speaker = Silence {}

// A move that a reader of the program comes to, with the selectors of the lines that they're on,
// and of each loop's foot with the count that they'd have there.
data Reached { move: Move, lines: List<Text>, counts: List<(Text, Text)> = [] }

// Follows the lines in the element at `parent`, as a child would with a finger.
fn follow(tab: BrowserTab, parent: Str) -> List<Reached> {
  var reached = List<Reached>()
  for place in 1..=tab.count(css("{parent} > ol > li")) {
    reached.append(follow_line(tab, "{parent} > ol > li:nth-child({place})"))
  }

  reached
}

fn follow_line(tab: BrowserTab, line: Str) -> List<Reached> {
  words = tab.texts(css("{line} > .line .words")).join("")
  if words.strip_prefix("repeat ")?.to_int() is some(times) {
    body = follow(tab, line)
    return List
      .filled_by(times, done => body.map(it => {
        Reached { ..it, counts: it.counts + [("{line} > .foot", "{done + 1} of {times}")] }
      }))
      .flatten()
  }

  if words.strip_prefix("do ") is some(name) {
    routine =
      tab.texts(css(".routine h3")).find_where(title => title == name) else panic("no such routine")
    return follow(tab, "#routine-{routine}")
      .map(it => Reached { ..it, lines: it.lines + ["{line}"] })
  }

  move = Move.all.first_where(move => move.label == words) else panic("no such move")
  [Reached { move, lines: ["{line}"] }]
}

fn check_highlight(tab: BrowserTab, dancer: Dancer, reached: Reached?) {
  (rider, count) = (".rider.dancer-{dancer.name}", ".count.dancer-{dancer.name}")
  expect tab.count(css(rider)) == (reached?.lines.size else 0)
  expect tab.count(css(count)) == (reached?.counts.size else 0)
  here = reached else return
  for line in here.lines { expect tab.count(css("{line}.lit {rider}")) == 1 }
  for (foot, text) in here.counts { expect tab.texts(css("{foot} {count}")) == [text] }
}

fn check_the_rules(tab: BrowserTab, beats: [Int]) {
  lines = tab.count(css(".line")) + tab.count(css(".routine"))
  expect score(tab)
    == "{tab.count(css(".tile")).with_noun("move", "moves")} in {lines.with_noun("line", "lines")}"
  for dancer in Dancer.all {
    reached = follow(tab, "#script-{dancer.name}")
    expect spell(reached.map(it => it.move)) == track(tab, dancer)
    for beat in beats {
      scrub_to(tab, min(F64(beat) + 0.5, 48.0))
      check_highlight(tab, dancer, reached.get(beat))
    }
  }
}

test "the program on the screen unfolds to the tiles, and is lit where the playhead is" (
  recipe: Recipe,
  beat: u8,
) {
  set_time_limit(120s)
  tab = open_tab("/?dance={to_link(recipe.dance(most: 24))}")
  check_the_rules(tab, [Int(beat) % 24])
}

test "so is each example, at every beat" {
  set_time_limit(120s)
  tab = open_tab("/")
  tab.click(each("Showtime", "Follow the leader", "Spot the slips"))
  check_the_rules(tab, List.filled_by(26, beat => beat))
}

test "so is the fullest and most tangled dance" {
  set_time_limit(120s)
  pip = "hchhcchchhhccchcchhchchccchhhchcchhhhcchchcchhch"
  bo = "cchchhchhhchcccchhchcchhchchhhcchhccchchhchccchh"
  luna = "hhcchchccchhchhhhcchcchchhccchhchchhcchhhchcchcc"
  tab = open_tab("/?dance={pip}-{bo}-{luna}-end")
  wait(1s)
  check_the_rules(tab, [0, 17, 47, 48])
}

test "the rules still hold after a toddler has had the mouse" {
  set_time_limit(120s)
  tab = open_tab("/")
  tab.run_random_steps(120)
  tab.press("escape")
  check_the_rules(tab, [0, 5, 11])
}
