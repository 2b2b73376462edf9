// Whatever a child does in one dance, every dance stays as they left it.
import random
import test_tabs { open_blank_tab, open_tab }
import ./page_helpers {
  Destination, NoScrolling, Silence, blank_page, go_to, lines_of, tap_in, track,
}
import ./rules/moves { Move }
import ./state/speaker { Speaker }
import ./views/scrolling { Scrolling }

with test_tabs, Scrolling = NoScrolling {}, Speaker = Silence {}

test "each dance keeps its own edits, through a reload too" {
  tab = blank_page()
  tap_in(tab, :bo, "hct")
  tab.click("Undo")
  tab.click("Follow the leader")
  expect tab.is_disabled("Undo")
  tap_in(tab, :pip, "w")
  tab.reload()
  expect track(tab, :pip) == "hhhsctb".repeat(3) + "w"
  tab.click("My dance")
  expect track(tab, :bo) == "hc" and track(tab, :pip) == ""
}

// Each visit loads a page, so the runs come from a few seeds, where generated ones took minutes.
test "every dance keeps its moves, through any run of links, tabs and reloads" {
  set_time_limit(120s)
  var rng = random.new(each(0..6))
  var expected = Map.of(Destination.all, dance => (dance, "{dance.pip}"))
  tabs = [open_tab("/"), open_tab("/")]
  for _ in 0..10 {
    tab = tabs[rng.below(tabs.size)]
    dance = Destination.all[rng.below(Destination.all.size)]
    added = Move.all[rng.below(Move.all.size)].letter
    go_to(tab, dance)
    tap_in(tab, :pip, added)
    expected[dance] += added
    expect track(tab, :pip) == expected[dance]
    if rng.below(2) == 0 { tab.reload() }
  }

  for dance, moves in expected {
    go_to(tabs[0], dance)
    expect track(tabs[0], :pip) == moves
  }
}

test "two tabs share their edits, and Undo in one can't erase the other's" {
  first = blank_page()
  tap_in(first, :pip, "h")
  second = open_tab("/")
  tap_in(second, :bo, "c")
  expect track(first, :pip) == "h" and track(first, :bo) == "c" and first.is_disabled("Undo")

  second.click("Showtime")
  tap_in(first, :pip, "t")
  tap_in(second, :pip, "w")
  first.click("Undo")
  expect track(first, :pip) == "h" and track(second, :pip).ends_with("hhhctw")
}

test "a redone edit is saved" {
  tab = blank_page()
  tap_in(tab, :pip, "hc")
  tab.click("Undo")
  tab.click("Redo")
  tab.reload()
  expect track(tab, :pip) == "hc"
}

test "with no room to save, a dance can still be edited, and is there after a look at another" {
  tab = blank_page()
  tab.set_storage_full(true)
  tap_in(tab, :pip, "hhh")
  expect lines_of(tab, "script-pip") == "repeat 3, hop"
  tab.click("Showtime")
  tab.click("My dance")
  expect track(tab, :pip) == "hhh"
}

test "what the first version saved is still there once another dance has been edited" {
  tab = open_blank_tab()
  tab.store(
    :local,
    "dances",
    `{"dances":{"mine":{"tracks":[["hop","step","hop","clap"],["hop","step","hop","clap"],[]]}},`
      + `"routine_names":{"hshc":"Jelly"}}`,
  )
  tab.visit("/")
  tap_in(tab, :pip, "w")
  tab.reload()
  expect track(tab, :pip).ends_with("hhhctw")
  tab.click("My dance")
  expect track(tab, :bo) == "hshc" and lines_of(tab, "script-bo") == "do Jelly"
}

// It may be working through old changes, and would then save an old copy over newer work.
test "a tab doesn't save the moment that it hears of another's change" {
  tab = open_tab("/?dance=h---end")
  saved = each(
    `{"dances":{"h---end":{"tracks":[["hop","step","hop","clap"],["hop","step","hop","clap"],[]]}}}`,
    `{"dances":{"mine":{"tracks":[["hop","step","hop","clap"],["hop","step","hop","clap"],[]]}}}`,
  )
  tab.store(:unsent, "dances", saved)
  expect lines_of(tab, "script-pip") == "do Boing" and tab.stored(:unsent, "dances") == saved
}
