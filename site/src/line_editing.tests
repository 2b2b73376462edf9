// While a line is chosen, the moves and the tools act on it, in all its places.
import test_tabs { css, open_tab, wait }
import ./page_helpers {
  NoScrolling, Silence, choose, chosen, lines_of, marked, places, rewritten, score, selected,
  swap_for, track, tracks,
}
import ./state/speaker { Speaker }
import ./views/scrolling { Scrolling }

with test_tabs, Scrolling = NoScrolling {}, Speaker = Silence {}

test "a swap in Boing changes its five claps and no others, and a child can go on tapping" {
  tab = open_tab("/")
  as_it_came = tracks(tab)
  choose(tab, "routine-0", "clap")
  swap_for(tab, :wait)
  expect tracks(tab)
    == ["hhhwtscbscbscbscbhhhwt", "sssrsssrsssrsssrwhhhwt", "hhhwtsslsslsslshlhhhwt"]
  expect score(tab) == "66 moves in 26 lines" and chosen(tab) == "wait"
  tab.click("Add turn right")
  tab.click("Add step back")
  expect lines_of(tab, "routine-0") == "repeat 3, hop, wait, turn right, step back, twirl"
  expect tab.texts(css(".routine.tint-0 h3")) == ["Boing"] and score(tab) == "76 moves in 28 lines"
  expect chosen(tab) == "step back" and marked(tab, :pip) == [6, 25] and selected(tab, :pip) == [6]
  expect not tab.is_visible(rewritten)
  for _ in 0..3 { tab.click("Undo") }
  expect tracks(tab) == as_it_came and tab.is_disabled("Undo") and chosen(tab) == ""
}

test "a loop goes one more time or one less, until it's written another way" {
  tab = open_tab("/")
  by_key = each(false, true)
  expect not tab.is_visible("One more time")
  choose(tab, "script-bo", "repeat 3")
  expect places(tab) == "in 4 places" and tab.is_disabled("Swap")
  if by_key { tab.press("+") } else { tab.click("One more time") }
  expect track(tab, :bo) == "ssssrssssrssssrssssrwhhhct" and score(tab) == "70 moves in 26 lines"
  for _ in 0..2 {
    expect not tab.is_visible(rewritten)
    if by_key { tab.press("-") } else { tab.click("One less time") }
  }

  expect track(tab, :bo) == "ssrssrssrssrwhhhct" and score(tab) == "62 moves in 26 lines"
  expect lines_of(tab, "script-bo") == "repeat 4, step, step, turn right, wait, do Boing"
  expect tab.is_visible(rewritten) and chosen(tab) == "" and not tab.is_visible("One less time")
}

test "one less than twice leaves the loop's body once, which is just what was asked for" {
  tab = open_tab("/?dance=wsctsct---end")
  choose(tab, "script-pip", "repeat 2")
  tab.press_in("One less time", "enter")
  expect lines_of(tab, "script-pip") == "wait, step, clap, twirl"
    and selected(tab, :pip) == [2, 3, 4]
  expect chosen(tab) == "" and not tab.is_visible(rewritten)
}

test "Again and Remove act in every round, and a tile that's tapped afterwards changes alone" {
  tab = open_tab("/")
  by_key = each(false, true)
  choose(tab, "script-pip", "clap")
  if by_key { tab.press("a") } else { tab.click("Again") }
  expect track(tab, :pip) == "hhhctsccbsccbsccbsccbhhhct" and score(tab) == "70 moves in 27 lines"
  expect marked(tab, :pip) == [8, 12, 16, 20]
  tab.click("Undo")
  choose(tab, "script-pip", "clap")
  if by_key { tab.press("backspace") } else { tab.click("Remove") }
  expect track(tab, :pip) == "hhhctsbsbsbsbhhhct" and score(tab) == "62 moves in 25 lines"
  expect chosen(tab) == "" and not tab.is_visible(rewritten)
  tab.click("Undo")
  choose(tab, "routine-0", "clap")
  tab.click("Pip, beat 4: clap")
  swap_for(tab, :wait)
  expect tracks(tab)
    == ["hhhwtscbscbscbscbhhhct", "sssrsssrsssrsssrwhhhct", "hhhctsslsslsslshlhhhct"]
  expect score(tab) == "66 moves in 29 lines"
}

test "a move goes after a whole loop, and Remove takes a loop's body but not a routine's other calls" {
  tab = open_tab("/")
  choose(tab, "script-bo", "repeat 3")
  tab.press("t")
  expect track(tab, :bo) == "ssstr".repeat(4) + "whhhct" and chosen(tab) == "twirl"
  for key in ["+", "-"] { tab.press(key) }
  choose(tab, "script-bo", "repeat 4")
  tab.click("Remove")
  expect track(tab, :bo) == "whhhct"
  choose(tab, "script-bo", "do Boing")
  expect tab.is_disabled("Swap") and not tab.is_visible("One more time")
  tab.click("Remove")
  tab.reload()
  expect tracks(tab) == ["hhhctscbscbscbscbhhhct", "w", "hhhctsslsslsslshlhhhct"]
}

test "a swap for the same move keeps the choice, and isn't a step to undo" {
  tab = open_tab("/")
  choose(tab, "routine-0", "clap")
  swap_for(tab, :clap)
  expect chosen(tab) == "clap" and tab.is_disabled("Undo") and not tab.is_visible(rewritten)
}

test "an edit that one dancer has no room for changes nothing, not even the choice" {
  tab = open_tab("/")
  tab.click("Follow the leader")
  tab.click(css(".loop .loop > .top"))
  for _ in 0..7 { tab.click("One more time") }
  full = tracks(tab)
  expect chosen(tab) == "repeat 10" and full.map(it => it.size) == [42, 44, 46]
  expect score(tab) == "132 moves in 15 lines" and tab.count(css(".toast")) == 0
  for _ in 0..2 { tab.click("One more time") }
  expect tracks(tab) == full and chosen(tab) == "repeat 10" and tab.count(css(".toast")) == 1
  expect tab.is_visible("Luna has no room. A track holds 48 moves.")
  tab.click("Again")
  expect tab.is_visible("Pip, Bo and Luna have no room. A track holds 48 moves.")
  tab.click("Undo")
  expect lines_of(tab, "routine-0").starts_with("repeat 3, repeat 9, hop")
  expect score(tab) == "123 moves in 15 lines"
}

test "an edit that two dancers have no room for names them both" {
  full = ["hsct".repeat(12), "w".repeat(44) + "hsct", "hsct"]
  tab = open_tab("/?dance={full.join("-")}-end")
  tab.click(css("[aria-label='The routine Boing'] .line", text: "step"))
  tab.click("Again")
  expect tab.is_visible("Pip and Bo have no room. A track holds 48 moves.")
  expect tracks(tab) == full and chosen(tab) == "step" and tab.is_disabled("Undo")
}

test "a routine can't be put inside itself, even through another" {
  tab = open_tab("/?dance=hctblhctbr-hctblhctbr-hctbw-end")
  choose(tab, "routine-0", "hop")
  expect places(tab) == "in 5 places"
  for name in ["Popcorn", "Boing"] {
    expect not tab.is_visible("A routine can't do itself.")
    tab.click("Add {name}")
    expect tab.is_visible("A routine can't do itself.") and chosen(tab) == "hop"
    expect tracks(tab) == ["hctblhctbr", "hctblhctbr", "hctbw"] and tab.is_disabled("Undo")
    wait(6s)
  }
}

test "a routine can be put inside a shorter one, and the new line is chosen though they change places" {
  tab = open_tab("/?dance=hwblchwbl-stcrttstcrt-stcrt-end")
  choose(tab, "routine-0", "wait")
  tab.click("Add Whirlwind")
  expect track(tab, :pip) == "hwstcrtblchwstcrtbl" and not tab.is_visible(rewritten)
  expect tab.texts(css("#routine-1 .chosen")) == ["do Whirlwind"] and places(tab) == "in 2 places"
}

test "Help explains how to change a line" {
  tab = open_tab("/")
  tab.click("Help")
  expect tab.has_text(css("dialog"), "Tap a line of the program to choose it.")
}
