// A press on a move, a tile or a routine's + is one tap. These run in a real browser.
import test_tabs { BrowserTab, css, open_blank_tab, open_tab, wait }
import ./page_helpers { track, tracks }

with test_tabs

fn touch_screen_at(link: Str, width: Int, height: Int) -> BrowserTab {
  tab = open_blank_tab()
  tab.add_touch_screen()
  tab.resize(width, height)
  tab.set_frame_rate(10)
  tab.visit("/?dance={link}")
  tab
}

fn each_touch_screen_at(link: Str) -> BrowserTab {
  (width, height) = each((390, 800), (1024, 768))
  touch_screen_at(link, width, height)
}

// The finger rests, and then slides to the right.
fn touch(tab: BrowserTab, target: Str, rest: Duration = 0s, slide: F64 = 0.0) {
  tab.finger_down(target, 10.0, 10.0)
  wait(rest)
  if slide > 0.0 { tab.finger_move(target, 10.0 + slide, 10.0) }
  tab.finger_up()
}

const ways: List<(Duration, F64)> = [(0s, 0.0), (300ms, 0.0), (800ms, 0.0), (0s, 17.0), (0s, 23.0)]

test "a slow or slipped touch on a move adds it once" {
  set_time_limit(120s)
  tab = each_touch_screen_at("hct---end")
  for (rest, slide) in ways {
    touch(tab, "Add hop", rest: rest, slide: slide)
    expect track(tab, :pip) == "hcth"
    tab.tap("Undo")
    expect track(tab, :pip) == "hct" and tab.is_disabled("Undo")
  }
}

test "a slow or slipped touch on a tile selects it" {
  set_time_limit(120s)
  tab = each_touch_screen_at("hctsl---end")
  for (rest, slide) in ways {
    tab.tap("Add moves to Pip")
    touch(tab, "Pip, beat 2: clap", rest: rest, slide: slide)
    tab.tap("Remove")
    expect track(tab, :pip) == "htsl"
    tab.tap("Undo")
  }
}

test "a slow touch on a move goes after the chosen line once in each place" {
  tab = each_touch_screen_at("hhhct-hhhctw-hhhcthhhcthhhct-end")
  tab.tap(css("#routine-0 .line", text: "clap"))
  touch(tab, "Add step", rest: 300ms)
  expect tracks(tab) == ["hhhcst", "hhhcstw", "hhhcsthhhcsthhhcst"]
}

fn click_and_slip(tab: BrowserTab, target: Str, slide: F64) {
  tab.point_at(target, 10.0, 10.0)
  tab.pointer_down()
  tab.point_at(target, 10.0 + slide, 10.0)
  tab.pointer_up()
}

test "a click that slips on a tile of a selected stretch selects just that tile" {
  tab = open_tab("/?dance=srsrsrsr---end")
  tab.click(css(".line", text: "repeat 4"))
  click_and_slip(tab, "Pip, beat 4: turn right", each(6.0, 23.0))
  tab.click("Remove")
  expect track(tab, :pip) == "srssrsr"
}

test "a Shift-click that slips stretches the selection" {
  tab = open_tab("/?dance=hctslbr---end")
  tab.click("Pip, beat 2: clap")
  tab.key_down("shift")
  click_and_slip(tab, "Pip, beat 6: step back", each(6.0, 23.0))
  tab.key_up("shift")
  tab.click("Remove")
  expect track(tab, :pip) == "hr"
}
