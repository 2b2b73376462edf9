import test_tabs { BrowserTab, css, open_tab, role, wait }
import ./page_helpers {
  NoScrolling, Silence, blank_page, choose, chosen, lines_of, places, rename, said, swap_for,
  tap_in, tracks,
}
import ./state/speaker { Speaker }
import ./views/scrolling { Scrolling }

with test_tabs, Scrolling = NoScrolling {}, Speaker = Silence {}

fn sheet_of(link: Str) -> BrowserTab {
  tab = open_tab("/?dance={link}")
  tab.click("In words")
  tab
}

fn is_open(tab: BrowserTab) -> Bool { tab.is_visible(role(:dialog, "The program in words")) }

fn status(tab: BrowserTab) -> Text { tab.texts(css("dialog [role=status]")).join("") }

test "a dancer with no moves has no sentence, and Copy takes just the sentences" {
  tab = sheet_of("hct-ssss--end")
  expect said(tab) == ["Pip: hop, clap, twirl.", "Bo: step 4 times."]
  expect status(tab) == "" and tab.copied() is none
  tab.click("Copy")
  expect tab.copied() == "Pip: hop, clap, twirl.\nBo: step 4 times." and status(tab) == "Copied!"
  tab.click("Close")
  tab.click("In words")
  expect status(tab) == ""
}

test "the sheet stops saying that it's copied when the words change, and copies the new ones" {
  tab = sheet_of("hshc-hshc--end")
  tab.click("Copy")
  expect status(tab) == "Copied!"
  rename(open_tab("/"), "Boing", "<b>A  &  B</b>")
  expect status(tab) == ""
  tab.click("Copy")
  expect said(tab).last() == `The "<b>A & B</b>" routine: hop, step, hop, clap.`
  expect tab.copied() == said(tab).join("\n") and status(tab) == "Copied!"
}

test "Copy is off if another tab empties the dance, and the keys still don't reach it" {
  tab = blank_page()
  tap_in(tab, :pip, "h")
  tab.click("In words")
  tab.press_in("Copy", "enter")
  open_tab("/").click("Start over")
  wait(1s)
  expect tab.is_disabled("Copy") and status(tab) == ""
  tab.press("c")
  expect said(tab) == []
  tab.press("escape")
  expect not is_open(tab) and tracks(tab) == ["", "", ""]
}

test "the routines come after the dancers, in the order of their cards" {
  tab = sheet_of("hctblhctbr-hctblhctbr-hctbw-end")
  expect said(tab) == [
    "Pip: do Popcorn.",
    "Bo: do Popcorn.",
    "Luna: do Boing, wait.",
    "Boing: hop, clap, twirl, step back.",
    "Popcorn: do Boing, turn left, do Boing, turn right.",
  ]
  expect tab.texts(css(".routine h3")) == ["Boing", "Popcorn"]
}

test "a loop is a big round even if its deepest inner loop isn't the last" {
  expect said(sheet_of("hhhchhhcsssthhhchhhcssst---end")) == [
    "Pip: do this big round 2 times: do this round 2 times: hop 3 times then clap to end the round"
      + " then step 3 times then twirl to end the big round.",
  ]
}

test "a name that isn't one plain word is quoted, on the sheet and in Copy alone" {
  name = each("Luna", "pip", "High Five")
  tab = open_tab("/?dance=hshc-hshcw--end")
  rename(tab, "Boing", name)
  expect tab.texts(css(".routine h3")) == [name] and lines_of(tab, "script-pip") == "do {name}"
  tab.click("In words")
  expect said(tab) == [
    "Pip: do the \"{name}\" routine.",
    "Bo: do the \"{name}\" routine, wait.",
    "The \"{name}\" routine: hop, step, hop, clap.",
  ]
  tab.click("Copy")
  expect tab.copied() == said(tab).join("\n")
  rename(open_tab("/"), name, "Jelly")
  expect said(tab).first() == "Pip: do Jelly."
}

test "a picked name's number doesn't run into a loop's" {
  expect said(sheet_of("hshlhthbhchrhwhwb-hchrwhthbchshl-hwhwbhwhwbhwhwb-end")) == [
    `Pip: do Popcorn, do Boing, do Leapfrog, do the "Boing 2" routine.`,
    `Bo: do Leapfrog, wait, do Boing, clap, do Popcorn.`,
    `Luna: do the "Boing 2" routine 3 times.`,
    `Boing: hop, twirl, hop, step back.`,
    `Popcorn: hop, step, hop, turn left.`,
    `Leapfrog: hop, clap, hop, turn right.`,
    `The "Boing 2" routine: hop and wait 2 times, step back.`,
  ]
}

test "a name doesn't read as a loop" {
  tab = open_tab("/?dance=hshchshchshc-hshcwtbtl-tbtlstbtl-end")
  rename(tab, "Whirlwind", "Jump")
  rename(tab, "Boing", "Jump 3 times")
  tab.click("In words")
  expect said(tab) == [
    `Pip: do the "Jump 3 times" routine 3 times.`,
    `Bo: do the "Jump 3 times" routine, wait, do Jump.`,
    `Luna: do Jump, step, do Jump.`,
    `Jump: twirl, step back, twirl, turn left.`,
    `The "Jump 3 times" routine: hop, step, hop, clap.`,
  ]
}

test "the button is off without moves, and the sheet isn't a step to undo" {
  tab = blank_page()
  expect tab.is_disabled("In words")
  tap_in(tab, :pip, "h")
  tab.click("In words")
  expect said(tab) == ["Pip: hop."]
  tab.click("Close")
  tab.click("Undo")
  expect tracks(tab) == ["", "", ""] and tab.is_disabled("In words")
}

test "Escape keeps the chosen line, and the open sheet follows a renaming in another tab" {
  tab = open_tab("/?dance=hhhct-hhhctw-hhhcthhhcthhhct-end")
  choose(tab, "routine-0", "clap")
  tab.click("In words")
  expect is_open(tab)
  tab.press("escape")
  expect not is_open(tab) and chosen(tab) == "clap"
  swap_for(tab, :twirl)
  tab.click("In words")
  expect said(tab).last() == "Boing: hop 3 times, twirl, twirl."
  rename(open_tab("/"), "Boing", "Jelly")
  expect said(tab) == [
    "Pip: do Jelly.",
    "Bo: do Jelly, wait.",
    "Luna: do Jelly 3 times.",
    "Jelly: hop 3 times, twirl, twirl.",
  ]
}

test "the sheet follows another tab's edits as a routine comes and goes, and the dance's removal" {
  tab = sheet_of("hshc---end")
  other = open_tab("/")
  tap_in(other, :luna, "hshc")
  expect said(tab) == ["Pip: do Boing.", "Luna: do Boing.", "Boing: hop, step, hop, clap."]
  other.click("Remove")
  expect said(tab) == ["Pip: hop, step, hop, clap.", "Luna: hop, step, hop."]
  other.click("Remove this dance")
  other.click("Remove it")
  expect said(tab) == [] and tab.has_text(css("dialog"), "No moves yet.")
  tap_in(other, :bo, "w")
  expect said(tab) == ["Bo: wait."] and not tab.has_text(css("dialog"), "No moves yet.")
}

test "no key in the sheet reaches the dance, and no way of shutting it changes anything" {
  set_time_limit(120s)
  tab = open_tab("/?dance=hhhct-hhhctw--end")
  tap_in(tab, :luna, "sb")
  tab.click("Undo")
  choose(tab, "routine-0", "repeat 3")
  wait(2s)
  saved = tab.stored(:unsent, "dances")
  tab.press_in("In words", "enter")
  expect tab.is_focused(css("#sentences"))
  if each(false, true) { tab.click(css("dialog h2")) } else { tab.press_in("Copy", "enter") }
  for key in ["h", "a", "+", "backspace", "down", "ctrl+z", "ctrl+y"] { tab.press(key) }
  tab.press_in("Close", each("escape", "enter"))
  expect not is_open(tab) and tab.is_focused("In words")
  expect chosen(tab) == "repeat 3" and places(tab) == "in 2 places"
  expect tracks(tab) == ["hhhct", "hhhctw", "s"] and tab.stored(:unsent, "dances") == saved
  tab.click("Redo")
  expect tracks(tab) == ["hhhct", "hhhctw", "sb"]
  for _ in 0..2 { tab.click("Undo") }
  expect tracks(tab) == ["hhhct", "hhhctw", ""] and tab.is_disabled("Undo")
}

test "Help mentions the sheet of words" {
  tab = open_tab("/")
  tab.click("Help")
  expect tab.has_text(css("dialog"), "Tap “In words” to see the program as sentences.")
}
