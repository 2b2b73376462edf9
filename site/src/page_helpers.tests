// Ways to work the page and to read it back, which the page tests share.
import test_tabs { BoundingBox, BrowserTab, TabStorageArea, css, open_blank_tab, open_tab, wait }
import ./rules/moves { Dancer, Move, spell, spelled }
import ./rules/tune { Sound }
import ./state/speaker { Speaker }
import ./views/scrolling { Scrolling }

// Scrolling and sound need a real browser, and tests run much faster without one.
pub data NoScrolling {}

pub NoScrolling is Scrolling {
  fn follow_down(self, box_id: Str, selector: Str) {}
  fn follow_across(self, box_id: Str, selector: Str) {}
  fn center(self, box_id: Str, selector: Str) {}
}

pub data Silence {}

pub Silence is Speaker {
  fn wake(self) {}
  fn play(self, sound: Sound) {}
}

pub fn blank_page() -> BrowserTab {
  tab = open_tab("/")
  tab.click("My dance")
  tab
}

// The first version saved to :local, and later ones to :unsent.
pub fn open_with(saved: Str, area: TabStorageArea = :unsent) -> BrowserTab {
  tab = open_tab("/")
  tab.store(area, "dances", saved, is_heard: false)
  tab.reload()
  tab
}

// It's a phone, unless it's given another size.
pub fn touch_screen_at(address: Str, width: Int = 390, height: Int = 800) -> BrowserTab {
  tab = open_blank_tab()
  tab.add_touch_screen()
  tab.resize(width, height)
  tab.visit(address)
  wait(1s)
  tab
}

// Each dance comes with these moves for Pip, and is opened by a button or a link.
pub table Destination | pip: Str                | way_in: Str {
  mine                | ""                      | "My dance"
  example             | "hhhsctbhhhsctbhhhsctb" | "Follow the leader"
  from_ada            | "h"                     | "/?dance=h---end"
  from_ben            | "tc"                    | "/?dance=tc---end"
}

pub fn go_to(tab: BrowserTab, dance: Destination) {
  if dance.way_in.starts_with("/") { tab.visit(dance.way_in) } else { tab.click(dance.way_in) }
}

// Adds moves from the palette to the end of a dancer's track. It presses them by the keyboard,
// since a pointer might start a drag, which takes a real browser.
pub fn tap_in(tab: BrowserTab, dancer: Dancer, letters: Str) {
  tab.click("Add moves to {dancer.label}")
  for move in spelled(letters) { tab.press_in("Add {move.label}", "enter") }
}

// Presses the mouse, and slides it just far enough to lift what's under it.
pub fn pick_up(tab: BrowserTab, target: Str) {
  tab.point_at(target, 15.0, 15.0)
  tab.pointer_down()
  tab.point_at(target, 25.0, 25.0)
}

// A beat is 40 pixels wide.
pub fn carry_to(tab: BrowserTab, dancer: Dancer, beats: F64) {
  tab.point_at(css("#lane-{dancer.name}"), beats * 40.0, 20.0)
}

// The letters of the tiles on a track.
pub fn track(tab: BrowserTab, dancer: Dancer) -> Text {
  tiles = "#lane-{dancer.name} .tile"
  spell(List.filled_by(tab.count(css(tiles)), at => {
    label = tab.attribute(css("{tiles}:nth-child({at + 1})"), "aria-label") else ""
    Move.all.first_where(move => label == "{dancer.label}, beat {at + 1}: {move.label}")
      else panic("a tile has no move")
  }))
}

// The lines of a script or a routine, such as "script-pip" or "routine-0", from top to bottom.
pub fn lines_of(tab: BrowserTab, id: Str) -> Text { tab.texts(css("#{id} .words")).join(", ") }

pub fn score(tab: BrowserTab) -> Text { tab.texts(css("#score")).join("") }

// Drags the playhead to a time in beats, where the first beat goes from 0 to 1.
pub fn scrub_to(tab: BrowserTab, time: F64) { tab.type("Playhead", (time * 20.0).to_fixed(0)) }

pub fn beat(tab: BrowserTab) -> Text { tab.texts(css("#beat")).join("") }

// The beats of the selected tiles, which count from 1 as the ruler does.
pub fn selected(tab: BrowserTab, dancer: Dancer) -> List<Int> {
  beats_with(tab, dancer, "[aria-pressed=true]")
}

// The beats of the tiles that the chosen line stands for.
pub fn marked(tab: BrowserTab, dancer: Dancer) -> List<Int> { beats_with(tab, dancer, ".marked") }

fn beats_with(tab: BrowserTab, dancer: Dancer, selector: Str) -> List<Int> {
  tiles = "#lane-{dancer.name} .tile"
  beats = List.filled_by(tab.count(css(tiles)), at => at + 1)
  beats.filter(beat => tab.count(css("{tiles}:nth-child({beat}){selector}")) == 1)
}

// Taps a line of a script or a routine.
pub fn choose(tab: BrowserTab, id: Str, words: Str) { tab.click(css("#{id} .line", text: words)) }

// The words of the chosen line, which are empty if there's none.
pub fn chosen(tab: BrowserTab) -> Text { tab.texts(css(".chosen[aria-pressed=true]")).join(", ") }

pub fn places(tab: BrowserTab) -> Text { tab.texts(css("#places")).join("") }

pub fn tracks(tab: BrowserTab) -> List<Text> { Dancer.all.list().map(dancer => track(tab, dancer)) }

pub fn swap_for(tab: BrowserTab, move: Move) {
  tab.click("Swap")
  tab.click("Swap for {move.label}")
}

pub fn rename(tab: BrowserTab, name: Str, typed: Str, by_touch: Bool = false) {
  if by_touch { tab.tap("Rename {name}") } else { tab.click("Rename {name}") }
  tab.type("Name this routine", typed)
  if by_touch { tab.tap("Save") } else { tab.click("Save") }
}

pub const rewritten = "Same moves, written another way."

// The sentences on the sheet of words, which has to be open.
pub fn said(tab: BrowserTab) -> List<Text> { tab.texts(css("dialog .sentence")) }

pub fn is_within(inner: BoundingBox, outer: BoundingBox) -> Bool {
  outer.x <= inner.x
    and inner.x + inner.width <= outer.x + outer.width
    and outer.y <= inner.y
    and inner.y + inner.height <= outer.y + outer.height
}

// It takes the selectors of two elements.
pub fn is_inside(tab: BrowserTab, item: Str, box: Str) -> Bool {
  is_within(tab.bounding_box(css(item)), tab.bounding_box(css(box)))
}
