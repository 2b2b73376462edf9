import test_tabs { BrowserTab, open_blank_tab, open_tab, role, wait }
import ./page_helpers { NoScrolling, Silence, beat, lines_of, tap_in, track }
import ./state/speaker { Speaker }
import ./views/scrolling { Scrolling }

with test_tabs, Scrolling = NoScrolling {}, Speaker = Silence {}

fn remove_it(tab: BrowserTab) {
  tab.click("Remove this dance")
  tab.click("Remove it")
}

fn is_open(tab: BrowserTab, label: Str) -> Bool { tab.attribute(label, "aria-pressed") == "true" }

// Opens each dance in the menu, and gives its name and Pip's moves.
fn menu_of(tab: BrowserTab) -> List<Text> {
  tab.click("From friends")
  labels = tab.texts(role(:menuitemradio))
  tab.press("escape")
  labels.map(label => {
    tab.click("From friends")
    tab.click(label)
    "{label}: {track(tab, :pip)}"
  })
}

test "a friend's dance is removed once the child is sure, and the others keep their numbers" {
  tab = open_blank_tab()
  for move in ["h", "c", "t"] {
    tab.visit("/?dance={move}---end")
    tap_in(tab, :pip, "w")
  }

  tab.click("From friends")
  tab.click("Friend's dance 2")
  tab.click("Remove this dance")
  expect tab.is_visible("Your edits to it will go too.")
  tab.press("h")
  tab.click("Cancel")
  expect track(tab, :pip) == "cw" and is_open(tab, "From friends")

  remove_it(tab)
  for _ in 0..2 {
    expect is_open(tab, "My dance") and track(tab, :pip) == ""
    expect menu_of(tab) == ["Friend's dance 1: hw", "Friend's dance 3: tw"]
    tab.click("My dance")
    tab.reload()
  }

  tab.visit("/?dance=c---end")
  expect menu_of(tab) == ["Friend's dance 1: hw", "Friend's dance 3: tw", "Friend's dance 4: c"]
}

test "the four built-in dances can't be removed" {
  tab = open_tab("/?dance=h---end")
  expect tab.is_visible("Remove this dance")
  for label in ["Showtime", "Follow the leader", "Spot the slips", "My dance"] {
    tab.click(label)
    expect not tab.is_visible("Remove this dance")
  }
}

test "a removed dance's link opens it afresh, with its first names and nothing to undo" {
  link = "/?dance=hwblchwbl-hshtrchshtr--end"
  tab = open_tab(link)
  tab.click("Remove")
  tab.click("Start over")
  tab.click("Remove")
  expect tab.is_visible("Rename Popcorn") and not tab.is_visible("Rename Boing")
  tap_in(tab, :luna, "hhtbs c hhtbs")
  remove_it(tab)
  expect not tab.is_visible("From a friend")
  tab.visit(link)
  expect track(tab, :pip) == "hwblchwbl" and track(tab, :luna) == "" and tab.is_disabled("Undo")
  expect lines_of(tab, "script-pip") == "do Boing, clap, do Boing"
}

test "each tab that showed a removed dance goes to My dance, even one that was playing or asking" {
  playing = open_tab("/?dance=hhhh---end")
  (asking, elsewhere, remover) = (open_tab("/"), open_tab("/"), open_tab("/"))
  elsewhere.click("My dance")
  tap_in(elsewhere, :pip, "sss")
  elsewhere.click("Showtime")
  playing.click("Play")
  wait(1s)
  asking.click("Remove this dance")
  remove_it(remover)
  for tab in [playing, asking, remover] {
    expect is_open(tab, "My dance") and track(tab, :pip) == "sss" and beat(tab) == "Beat 1 of 3"
    expect tab.is_visible("Play") and not tab.is_visible("Remove it") and tab.is_disabled("Undo")
  }

  expect is_open(elsewhere, "Showtime") and not elsewhere.is_visible("From a friend")
}

test "an edit in a tab that slept through the removal doesn't bring the dance back" {
  tab = open_tab("/?dance=h---end")
  tab.store(:unsent, "dances", `{"numbered":[null],"last_open":"mine"}`, is_heard: false)
  tab.press_in("Add clap", "enter")
  expect is_open(tab, "My dance") and track(tab, :pip) == "" and not tab.is_visible("From a friend")
}
