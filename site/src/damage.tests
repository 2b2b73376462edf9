// Damage to one part of a save leaves the rest, and the child is told of it.
import test_tabs { BrowserTab, TabStorageArea, css, open_blank_tab, open_tab, role }
import ./page_helpers { NoScrolling, Silence, lines_of, open_with, score, tap_in, track }
import ./state/speaker { Speaker }
import ./views/scrolling { Scrolling }

with test_tabs, Scrolling = NoScrolling {}, Speaker = Silence {}

const notice = "Some saved work couldn't be read."

fn notices(tab: BrowserTab) -> Int { tab.count(css(".toast"), showing: notice) }

test "a saved dance that's damaged goes back to how it came" {
  tab = open_blank_tab()
  tab.visit("/")
  tab.store(:unsent, "dances", `{"dances":{"mine":{"tracks":[["hop"]]}},"last_open":"mine"}`)
  tab.reload()
  expect tab.attribute("My dance", "aria-pressed") == "true" and score(tab) == "0 moves in 0 lines"
}

test "a saved track may have 48 moves, but not 49" {
  size = each(48, 49)
  hops = List.filled(size, `"hop"`).join(",")
  tab = open_blank_tab()
  tab.visit("/")
  tab.store(
    each(TabStorageArea.unsent, TabStorageArea.local),
    "dances",
    `{"dances":{"mine":{"tracks":[[` + hops + `],[],[]]}},"last_open":"mine"}`,
  )
  tab.reload()
  expect track(tab, :pip) == if size == 48 { "h".repeat(48) } else { "" }
}

test "one damaged dance doesn't hide the others" {
  saved =
    `{"dances":{"mine":{"tracks":[["hop","step","hop","clap"],["hop","step","hop","clap"],[]]},`
      + `"leader":{"tracks":[["hop"]]}},"routine_names":{"hshc":"Jelly"},"last_open":"mine"}`
  tab = open_with(saved, area: each(TabStorageArea.unsent, TabStorageArea.local))
  expect tab.attribute("My dance", "aria-pressed") == "true" and notices(tab) == 1
  expect lines_of(tab, "script-pip") == "do Jelly" and lines_of(tab, "script-bo") == "do Jelly"
  tab.click("Follow the leader")
  expect track(tab, :pip) == "hhhsctb".repeat(3) and tab.is_disabled("Start over")
  tab.click("My dance")
  tap_in(tab, :luna, "w")
  tab.reload()
  expect [track(tab, :pip), track(tab, :bo), track(tab, :luna)] == ["hshc", "hshc", "w"]
  expect notices(tab) == 0 and tab.stored(:unsent, "dances.unread") == saved
}

// The parts of a save that has a little of everything.
table Part  | whole: Str {
  mine      | `{"tracks":[["clap"],[],[]]}`
  friends   | `{"tracks":[["hop","wait"],[],[]]}`
  set_aside | `{"leader":{"tracks":[["twirl"],[],[]]}}`
  name      | `"Jelly"`
  badge     | `{"moves":"hhhsctbhhhsctbhhhsctb","name":"Popcorn","tint":3}`
  last_open | `"t---end"`
  number    | `"t---end"`
}

fn save_with(junk: Str, damaged: Part) -> Text {
  var saved =
    `{"dances":{"h---end":<friends>,"mine":<mine>,"t---end":{"tracks":[["twirl","wait"],[],[]]}},`
      + `"set_aside":<set_aside>,"routine_names":{"hhhct":<name>,"hshc":"Wobble"},`
      + `"badges":{"leader":[<badge>]},"last_open":<last_open>,"numbered":[null,"h---end",<number>]}`
  for part in Part.all {
    saved = saved.replace("<{part.name}>", if part == damaged { junk } else { part.whole })
  }

  saved
}

test "damage to any part of a save takes only that part, and is told of once" {
  set_time_limit(120s)
  damaged = Part.all[each(0..Part.all.size)]
  saved = save_with(each("7", `{"tracks":[["hop"],["fly"],[]]}`, "[[]]"), damaged)
  tab = open_with(saved)
  expect notices(tab) == 1
  tab.reload()
  expect notices(tab) == 0
  expect track(tab, :pip) == if damaged == :last_open { "hhhctscbscbscbscbhhhct" } else { "tw" }
  tab.click("Showtime")
  expect tab.texts(css(".routine h3")) == [if damaged == :name { "Boing" } else { "Jelly" }]
  tab.click("Follow the leader")
  expect tab.texts(css(".routine h3")) == [if damaged == :badge { "Boing" } else { "Popcorn" }]
  expect tab.is_enabled("Undo") == (damaged != :set_aside)
  tab.click("From friends")
  expect tab.texts(role(:menuitemradio)) == ["Friend's dance 2", "Friend's dance 3"]
  tab.click("Friend's dance 2")
  expect track(tab, :pip) == if damaged == :friends { "h" } else { "hw" }
  tab.click("My dance")
  expect track(tab, :pip) == if damaged == :mine { "" } else { "c" }
  tap_in(tab, :bo, "hshc w hshc")
  expect tab.texts(css(".routine h3")) == ["Wobble"]
  expect notices(tab) == 0 and tab.stored(:unsent, "dances.unread") == saved
}

test "a save that can't be read at all is told of once, and its text is kept" {
  saved = each("", "junk", "[]", `{"dances":{"mine":{"tra`, `{"dances":3}`)
  tab = open_with(saved, area: each(TabStorageArea.unsent, TabStorageArea.local))
  expect notices(tab) == 1 and tab.attribute("Showtime", "aria-pressed") == "true"
  tab.reload()
  expect notices(tab) == 0
  tap_in(tab, :pip, "w")
  tab.reload()
  expect notices(tab) == 0 and track(tab, :pip).ends_with("hhhctw")
  expect tab.stored(:unsent, "dances.unread") == saved
}

test "damage that's done while the page is open, or found as a link opens, is told of once" {
  saved = save_with("7", :mine)
  tab = open_tab("/")
  expect notices(tab) == 0
  way = each("heard", "unheard", "link")
  tab.store(:unsent, "dances", saved, is_heard: way == "heard")
  if way == "link" { tab.visit("/?dance=c---end") }
  tap_in(tab, :pip, "w")
  expect notices(tab) == 1 and tab.stored(:unsent, "dances.unread") == saved
  tab.visit("/?dance=t---end")
  expect track(tab, :pip) == "tw" and notices(tab) == 0
}
