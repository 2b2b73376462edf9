// These run in a real browser, since they're about where things are on the screen.
import test_tabs { BrowserTab, css, open_tab, wait }
import ./page_helpers { blank_page, is_inside, is_within, rename, scrub_to, tap_in }
import ./rules/moves { Dancer }

with test_tabs

test "a long track and a long script scroll to keep up with the playhead" {
  set_time_limit(120s)
  tab = blank_page()
  tab.resize(1000, 720)
  tap_in(tab, :pip, "sblrhtcw slhcbrtw srctlbhw")
  wait(1s)
  expect is_inside(tab, "#caret", "#timeline") and is_inside(tab, ".lit", "#script-pip")
  tab.click("Back to the start")
  expect is_inside(tab, ".tile:first-child", "#timeline") and is_inside(tab, ".lit", "#script-pip")
}

test "a move that's added far along the track comes into sight while the dance plays" {
  set_time_limit(120s)
  tab = open_tab("/?dance={"h".repeat(40)}---end")
  tab.click("Slow")
  tab.click("Play")
  wait(100ms)
  expect not is_inside(tab, "#caret", "#timeline")
  tab.press("c")
  expect is_inside(tab, "#caret", "#timeline")
}

test "every dancer's script scrolls, whoever is chosen" {
  set_time_limit(120s)
  tab = open_tab("/?dance=sblrhtcwslhcbrtw-wcthrlbswtrbchls-hsrtbwlcthbsrwcl-end")
  tab.resize(1000, 720)
  for time in [15.5, 0.5] {
    scrub_to(tab, time)
    for dancer in Dancer.all {
      expect is_inside(tab, "#script-{dancer.name} .lit", "#script-{dancer.name}")
    }
  }
}

// Four routines of seven moves, which are too tall to show at once. Pip starts in the first while
// Bo is in the last, and they end the other way round.
fn crowded_routines() -> BrowserTab {
  (a, b, c, d) = ("sblrhtc", "wcthrlb", "hsrtbwl", "tlswbrc")
  tab = open_tab("/?dance={a}{b}{c}{d}-{d}{c}{b}{a}--end")
  tab.resize(1000, 720)
  expect tab.count(css(".routine")) == 4
  tab
}

// The routine's name stays at the top of the box, and mustn't cover the line.
fn is_followed(tab: BrowserTab, dancer: Dancer) -> Bool {
  rider = ".rider.dancer-{dancer.name}"
  line = "#routines .lit:has({rider})"
  name = tab.bounding_box(css(".routine:has({rider}) > header"))
  is_inside(tab, line, "#routines") and not name.overlaps(tab.bounding_box(css(line)))
}

test "the routines scroll to follow the chosen dancer, down and back up" {
  set_time_limit(120s)
  tab = crowded_routines()
  for dancer in [Dancer.pip, :bo] {
    tab.click("Add moves to {dancer.label}")
    for time in [0.5, 6.5, 13.5, 20.5, 27.5, 21.5, 14.5, 7.5, 0.5] {
      scrub_to(tab, time)
      expect is_followed(tab, dancer)
    }
  }
}

test "the routines scroll to a newly chosen dancer, though the playhead stays on its beat" {
  set_time_limit(120s)
  tab = crowded_routines()
  tab.click("Pip, beat 1: step")
  expect is_followed(tab, :pip) and not is_followed(tab, :bo)
  tab.press("down")
  expect is_followed(tab, :bo) and not is_followed(tab, :pip)
}

test "the routines keep the chosen dancer in sight when a tablet is turned" {
  set_time_limit(120s)
  tab = crowded_routines()
  tab.resize(1366, 1024)
  scrub_to(tab, 27.5)
  tab.resize(1000, 720)
  wait(1s)
  expect is_followed(tab, :pip)
}

test "the page fits a phone's width, and all of it shows on a tablet or a laptop" {
  tab = open_tab("/")
  tab.click("Spot the slips")
  scrub_to(tab, 20.0)
  wait(1s)
  tab.resize(360, 740)
  expect not tab.overflows_horizontally(css("html"))
  for (width, height) in [(768, 1024), (1024, 768), (1366, 700)] {
    tab.resize(width, height)
    expect not tab.overflows_horizontally(css("html"))
    timeline = tab.bounding_box(css("#timeline"))
    expect timeline.y + timeline.height <= F64(height)
  }
}

test "pressing the ruler puts the playhead under the pointer" {
  tab = open_tab("/")
  tab.point_at(css(".ruler"), 6.5 * 40.0, 10.0)
  tab.pointer_down()
  tab.pointer_up()
  (playhead, tile) = (tab.bounding_box(css("#playhead")), tab.bounding_box("Bo, beat 7: step"))
  expect playhead.x + playhead.width / 2.0 == tile.x + tile.width / 2.0
  expect tab.texts(css(".count.dancer-bo")) == ["3 of 3", "2 of 4"]
}

test "the caret is just after the selection, and the gauge is the program's share of the moves" {
  tab = blank_page()
  tap_in(tab, :pip, "hhhh hhhh")
  tab.click("Pip, beat 3: hop")
  wait(1s)
  (caret, next) = (tab.bounding_box(css("#caret")), tab.bounding_box("Pip, beat 4: hop"))
  expect caret.x + caret.width == next.x
  expect tab.attribute(css(".gauge span"), "style")?.contains("25%") == true
}

// Loops four deep, which is the most that fits on a track.
const deepest_track = "hhhchhhcthhhchhhctw".repeat(2)

test "the innermost loop shows its number on a tablet" {
  tab = open_tab("/?dance={deepest_track}---end")
  tab.resize(1024, 768)
  expect tab.texts(css(".loop .loop .loop .loop > .top")) == ["repeat 3"]
  expect not tab.overflows_horizontally(css(".top .words"))
}

test "every word of the program is whole, however deep or long, and in any window" {
  set_time_limit(120s)
  calls_in_loops = ("slrbw".repeat(3) + "tbtlr").repeat(2)
  tab = open_tab("/?dance={deepest_track}-{calls_in_loops}-tbtlrhslrbw-end")
  for routine, name in tab.texts(css(".routine h3")) { rename(tab, name, "WWWWWWWWWWWWW{routine}") }

  expect tab.count(css(".routine")) >= 2 and tab.count(css(".loop .call")) > 0
  for (width, height) in [
    (360, 740), (640, 900), (768, 1024), (1024, 768), (1366, 700), (1920, 1080),
  ] {
    tab.resize(width, height)
    wait(1s)
    expect not tab.overflows_horizontally(css(".words, .line, .title, .title span, .foot"))
  }
}

test "a long loop's count shows while the dancer is near its top" {
  tab = open_tab("/?dance={"sblrhtcwsr".repeat(2)}---end")
  tab.resize(1024, 768)
  wait(1s)
  expect is_inside(tab, "#script-pip .count", "#script-pip")
}

test "the lit line and all of its counts show at every beat, and none covers another" {
  set_time_limit(120s)
  long_loop = "sblrhtcwsr".repeat(2)
  (box, pip, bo) = each(
    ("#script-pip", "{deepest_track}", ""),
    ("#script-pip", "w" + (long_loop + "h").repeat(2), ""),
    ("#routines", "{long_loop}t", "c{long_loop}t"),
  )
  tab = open_tab("/?dance={pip}-{bo}--end")
  tab.resize(768, 1024)
  for beat in 0..20 {
    scrub_to(tab, F64(beat) + 0.5)
    wait(300ms)
    outer = tab.bounding_box(css(box))
    shown = tab.bounding_boxes(css("{box} .lit:has(.dancer-pip), {box} .count.dancer-pip"))
    for index, it in shown {
      expect is_within(it, outer)
      expect not shown[..index].any(other => other.overlaps(it))
    }
  }
}

// The dancers' names stay put, and hide whatever scrolls under them.
fn is_whole(tab: BrowserTab, dancer: Dancer) -> Bool {
  note = "#lane-{dancer.name} .invitation"
  is_inside(tab, note, "#timeline")
    and not tab.bounding_box(css(note))
      .overlaps(tab.bounding_box(css("#track-{dancer.name} .name-cell")))
}

test "far into a long loop, its line, its count and an empty track's note all show" {
  tab = open_tab("/?dance={"hhhsctblrwsbhcltrwcs".repeat(2)}---end")
  tab.resize(1366, 650)
  scrub_to(tab, 29.5)
  wait(1s)
  expect tab.texts(css(".lit .words")) == ["wait"] and is_inside(tab, ".lit", "#script-pip")
  expect tab.texts(css(".count")) == ["2 of 2"] and is_inside(tab, ".count", "#script-pip")
  expect tab.is_visible("Bo has no moves yet.") and is_whole(tab, :bo)
}

test "each empty track's note is whole in any window, however far the timeline is scrolled" {
  set_time_limit(120s)
  tab = blank_page()
  for width in [320, 360, 768, 1366] {
    tab.resize(width, 900)
    for distance in [-3000.0, 30.0, 500.0, 3000.0] {
      tab.scroll_by(css("#timeline"), distance, 0.0)
      wait(1s)
      expect Dancer.all.all(dancer => is_whole(tab, dancer))
    }
  }
}

test "no face covers a line's words, however narrow the line" {
  set_time_limit(120s)
  carousel = "rrrhrrrhcrrrhrrrhc"
  tab = open_tab("/?dance={carousel}wbsbtl-{carousel}tsbtl-{carousel}w-end")
  expect tab.texts(css(".routine .lit .words")) == ["turn right"]
  expect tab.count(css(".routine .rider")) == 3
  if each(false, true) { rename(tab, "Carousel", "W".repeat(14)) }

  for (width, height) in [
    (1600, 900), (360, 740), (390, 800), (640, 900), (1024, 768), (1500, 700), (1920, 1080),
  ] {
    tab.resize(width, height)
    for time in [0.5, 3.5, 8.5, 20.5] {
      scrub_to(tab, time)
      wait(300ms)

      // In a narrower window a script shows no faces.
      box = if width < 1500 { "#routines" } else { ".program" }
      words = tab.bounding_boxes(css("{box} .words"))
      expect tab.bounding_boxes(css("{box} .rider"))
        .all(face => not words.any(it => it.overlaps(face)))
    }
  }
}

test "choosing a line or a loop moves no line, and what it offers fits, in any window" {
  set_time_limit(120s)
  tab = open_tab("/")
  tab.click("Follow the leader")
  for width in [320, 360, 380, 639, 640, 1000, 1200, 1500, 1920] {
    tab.resize(width, 900)
    tab.press("escape")
    before = tab.bounding_box(css(".pages"))
    for line in [".loop .loop > .top", ".loop .loop .move-hop"] {
      tab.click(css(line))
      expect tab.bounding_box(css(".pages")) == before
      expect not tab.overflows_horizontally(css(".program > header, .times button"))
    }
  }
}
