import test_tabs { TabStorageArea, css, open_blank_tab, open_tab, wait }
import ./page_helpers { NoScrolling, Silence, blank_page, lines_of, score, tap_in, track }
import ./state/speaker { Speaker }
import ./views/scrolling { Scrolling }

with test_tabs, Scrolling = NoScrolling {}, Speaker = Silence {}

test "the first screen has nested loops, a routine and a hint" {
  tab = open_tab("/")
  expect lines_of(tab, "script-bo") == "repeat 4, repeat 3, step, turn right, wait, do Boing"
  expect lines_of(tab, "routine-0") == "repeat 3, hop, clap, twirl"
  wait(1s)
  expect tab.has_text(css("#hint"), "Swap Luna's “hop” on beat 16 for “step”")
}

test "three hints mend the three slips" {
  tab = open_tab("/")
  tab.click("Spot the slips")
  for _ in 0..3 {
    wait(1s)
    tab.click("Change it")
  }

  expect track(tab, :pip) == "sshl".repeat(6) and track(tab, :bo) == "bcst".repeat(6)
  expect track(tab, :luna) == "hhhrsc".repeat(4) and score(tab) == "72 moves in 16 lines"
}

test "each dance keeps its own edits, through a reload too" {
  tab = blank_page()
  tap_in(tab, :bo, "hct")
  tab.click("Undo")
  tab.click("Follow the leader")
  expect tab.is_disabled("Undo")
  tap_in(tab, :pip, "w")
  tab.reload()
  expect track(tab, :pip) == "hhhsctb".repeat(3) + "w"
  tab.click("My dance")
  expect track(tab, :bo) == "hc" and track(tab, :pip) == ""
}

test "starting over can be undone" {
  tab = blank_page()
  expect tab.is_disabled("Start over")
  tap_in(tab, :pip, "hc")
  tab.click("Start over")
  expect track(tab, :pip) == ""
  tab.click("My dance")
  tab.click("Undo")
  expect track(tab, :pip) == "hc"
}

test "and can still be undone after a look at another dance" {
  tab = blank_page()
  tap_in(tab, :pip, "hc")
  tab.click("Start over")
  tab.click("Showtime")
  tab.click("My dance")
  expect tab.is_enabled("Undo")
  tab.click("Undo")
  expect track(tab, :pip) == "hc"
}

test "two tabs share their edits, and Undo in one can't erase the other's" {
  first = blank_page()
  tap_in(first, :pip, "h")
  second = open_tab("/")
  tap_in(second, :bo, "c")
  expect track(first, :pip) == "h" and track(first, :bo) == "c" and first.is_disabled("Undo")

  second.click("Showtime")
  tap_in(first, :pip, "t")
  tap_in(second, :pip, "w")
  first.click("Undo")
  expect track(first, :pip) == "h" and track(second, :pip).ends_with("hhhctw")
}

test "a saved dance that's damaged goes back to how it came" {
  tab = open_blank_tab()
  tab.visit("/")
  tab.store(:unsent, "dances", `{"dances":{"mine":{"tracks":[["hop"]]}},"last_open":"mine"}`)
  tab.reload()
  expect tab.attribute("My dance", "aria-pressed") == "true" and score(tab) == "0 moves in 0 lines"
}

test "a redone edit is saved" {
  tab = blank_page()
  tap_in(tab, :pip, "hc")
  tab.click("Undo")
  tab.click("Redo")
  tab.reload()
  expect track(tab, :pip) == "hc"
}

test "a saved track may have 48 moves, but not 49" {
  size = each(48, 49)
  hops = List.filled(size, `"hop"`).join(",")
  tab = open_blank_tab()
  tab.visit("/")
  tab.store(
    each(TabStorageArea.unsent, TabStorageArea.local),
    "dances",
    `{"dances":{"mine":{"tracks":[[` + hops + `],[],[]]}},"last_open":"mine"}`,
  )
  tab.reload()
  expect track(tab, :pip) == if size == 48 { "h".repeat(48) } else { "" }
}

test "with no room to save, a dance can still be edited, and is there after a look at another" {
  tab = blank_page()
  tab.set_storage_full(true)
  tap_in(tab, :pip, "hhh")
  expect lines_of(tab, "script-pip") == "repeat 3, hop"
  tab.click("Showtime")
  tab.click("My dance")
  expect track(tab, :pip) == "hhh"
}

test "starting an example over brings back its own moves" {
  tab = open_tab("/")
  tab.click("Follow the leader")
  tap_in(tab, :pip, "w")
  tab.click("Start over")
  expect track(tab, :pip) == "hhhsctb".repeat(3) and tab.is_disabled("Start over")
}

test "what the first version saved is still there once another dance has been edited" {
  tab = open_blank_tab()
  tab.store(
    :local,
    "dances",
    `{"dances":{"mine":{"tracks":[["hop","step","hop","clap"],["hop","step","hop","clap"],[]]}},`
      + `"routine_names":{"hshc":"Jelly"}}`,
  )
  tab.visit("/")
  tap_in(tab, :pip, "w")
  tab.reload()
  expect track(tab, :pip).ends_with("hhhctw")
  tab.click("My dance")
  expect track(tab, :bo) == "hshc" and lines_of(tab, "script-bo") == "do Jelly"
}

// It may be working through old changes, and would then save an old copy over newer work.
test "a tab doesn't save the moment that it hears of another's change" {
  tab = open_tab("/?dance=h---end")
  saved = each(
    `{"dances":{"h---end":{"tracks":[["hop","step","hop","clap"],["hop","step","hop","clap"],[]]}}}`,
    `{"dances":{"mine":{"tracks":[["hop","step","hop","clap"],["hop","step","hop","clap"],[]]}}}`,
  )
  tab.store(:unsent, "dances", saved)
  expect lines_of(tab, "script-pip") == "do Boing" and tab.stored(:unsent, "dances") == saved
}
