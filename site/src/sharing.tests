import test_tabs { open_blank_tab, open_tab, role }
import ./page_helpers { NoScrolling, Silence, blank_page, tap_in, track }
import ./state/speaker { Speaker }
import ./views/scrolling { Scrolling }

with test_tabs, Scrolling = NoScrolling {}, Speaker = Silence {}

test "a friend gets the dance, keeps their own, and keeps their edits to it" {
  tab = blank_page()
  expect tab.is_disabled("Share") and not tab.is_visible("From a friend")
  tap_in(tab, :bo, "hct")
  tab.click("Share")
  link = tab.copied() else ""
  expect link.starts_with("http") and link.ends_with("/?dance=-hct--end")

  friend = open_tab("/", browser: "friend")
  friend.click("My dance")
  tap_in(friend, :pip, "s")
  friend.visit("/?dance=-hct--end")
  expect track(friend, :bo) == "hct" and friend.attribute("From a friend", "aria-pressed") == "true"
  tap_in(friend, :bo, "w")
  friend.reload()
  expect track(friend, :bo) == "hctw"
  friend.click("My dance")
  expect track(friend, :pip) == "s" and track(friend, :bo) == ""
}

test "after a second link, the first is in a menu, with its edits" {
  tab = open_tab("/?dance=h---end")
  tap_in(tab, :pip, "w")
  tab.visit("/?dance=c---end")
  tab.reload()
  expect track(tab, :pip) == "c" and tab.attribute("From friends", "aria-pressed") == "true"
  tab.click("From friends")
  expect tab.texts(role(:menuitemradio)) == ["Friend's dance 1", "Friend's dance 2"]
  expect tab.attribute("Friend's dance 2", "aria-checked") == "true"
  tab.click("Friend's dance 1")
  expect track(tab, :pip) == "hw"
}

test "a friend's dance that the first version saved is still there, and a link leaves it be" {
  tab = open_blank_tab()
  tab.store(
    :local,
    "dances",
    `{"dances":{"shared":{"tracks":[["hop"],[],[]]}},"last_open":"shared"}`,
  )
  tab.visit("/")
  expect track(tab, :pip) == "h" and tab.attribute("From a friend", "aria-pressed") == "true"
  tab.visit("/?dance=c---end")
  tab.click("From friends")
  tab.click("Friend's dance 1")
  expect track(tab, :pip) == "h"
}

test "opening a link again keeps what the child has added, even after another link" {
  tab = open_tab("/?dance=h---end")
  tap_in(tab, :bo, "ccc")
  if each(false, true) { tab.visit("/?dance=t---end") }
  tab.visit("/?dance=h---end")
  expect track(tab, :pip) == "h" and track(tab, :bo) == "ccc"
}

test "a link that was cut short says so" {
  tab = open_tab("/?dance=hhh-cc")
  expect tab.is_visible("That link has no dance in it. Part of it may be missing.")
  expect tab.attribute("Showtime", "aria-pressed") == "true"
}

test "a link never replaces the dance that was open" {
  tab = blank_page()
  tap_in(tab, :pip, "s")
  tab.visit("/?dance=h---end")
  expect tab.is_disabled("Undo")
  tab.click("My dance")
  expect track(tab, :pip) == "s"
}
