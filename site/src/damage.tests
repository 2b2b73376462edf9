// Damage to one part of a save leaves the rest, and the child is told of it.
import test_tabs { BrowserTab, TabStorageArea, css, open_tab }
import ./page_helpers { NoScrolling, Silence, lines_of, tap_in, track }
import ./state/speaker { Speaker }
import ./views/scrolling { Scrolling }

with test_tabs, Scrolling = NoScrolling {}, Speaker = Silence {}

const notice = "Some saved work couldn't be read."

// The first version saved to :local, and later ones to :unsent.
fn open_with(saved: Str, area: TabStorageArea = :unsent) -> BrowserTab {
  tab = open_tab("/")
  tab.store(area, "dances", saved, is_heard: false)
  tab.reload()
  tab
}

fn notices(tab: BrowserTab) -> Int { tab.count(css(".toast"), showing: notice) }

test "one damaged dance doesn't hide the others" {
  saved =
    `{"dances":{"mine":{"tracks":[["hop","step","hop","clap"],["hop","step","hop","clap"],[]]},`
      + `"leader":{"tracks":[["hop"]]}},"routine_names":{"hshc":"Jelly"},"last_open":"mine"}`
  tab = open_with(saved, area: each(TabStorageArea.unsent, TabStorageArea.local))
  expect tab.attribute("My dance", "aria-pressed") == "true" and notices(tab) == 1
  expect lines_of(tab, "script-pip") == "do Jelly" and lines_of(tab, "script-bo") == "do Jelly"
  tab.click("Follow the leader")
  expect track(tab, :pip) == "hhhsctb".repeat(3) and tab.is_disabled("Start over")
  tab.click("My dance")
  tap_in(tab, :luna, "w")
  tab.reload()
  expect [track(tab, :pip), track(tab, :bo), track(tab, :luna)] == ["hshc", "hshc", "w"]
  expect notices(tab) == 0 and tab.stored(:unsent, "dances.unread") == saved
}
