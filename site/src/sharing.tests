import test_tabs { open_tab }
import ./page_helpers { NoScrolling, Silence, blank_page, lines_of, tap_in, track }
import ./state/speaker { Speaker }
import ./views/scrolling { Scrolling }

with test_tabs, Scrolling = NoScrolling {}, Speaker = Silence {}

test "a friend gets the dance, keeps their own, and keeps their edits to it" {
  tab = blank_page()
  expect tab.is_disabled("Share") and not tab.is_visible("From a friend")
  tap_in(tab, :bo, "hct")
  tab.click("Share")
  link = tab.copied() else ""
  expect link.starts_with("http") and link.ends_with("/?dance=-hct--end")

  friend = open_tab("/", browser: "friend")
  friend.click("My dance")
  tap_in(friend, :pip, "s")
  friend.visit("/?dance=-hct--end")
  expect track(friend, :bo) == "hct" and friend.attribute("From a friend", "aria-pressed") == "true"
  tap_in(friend, :bo, "w")
  friend.reload()
  expect track(friend, :bo) == "hctw"
  friend.click("My dance")
  expect track(friend, :pip) == "s" and track(friend, :bo) == ""
}

test "a second link can be undone, to get the first one back" {
  tab = open_tab("/?dance=h---end")
  tab.visit("/?dance=c---end")
  tab.click("Undo")
  expect track(tab, :pip) == "h"
}

test "opening a link again keeps what the child has added, even after another link" {
  tab = open_tab("/?dance=h---end")
  tap_in(tab, :bo, "ccc")
  if each(false, true) { tab.visit("/?dance=t---end") }
  tab.visit("/?dance=h---end")
  expect track(tab, :pip) == "h" and track(tab, :bo) == "ccc"
}

test "starting a friend's dance over brings back the moves that they sent" {
  tab = open_tab("/?dance=h---end")
  tap_in(tab, :bo, "ccc")
  tab.click("Start over")
  expect track(tab, :pip) == "h" and track(tab, :bo) == "" and tab.is_disabled("Start over")
}

test "a link that was cut short says so" {
  tab = open_tab("/?dance=hhh-cc")
  expect tab.is_visible("That link has no dance in it. Part of it may be missing.")
  expect tab.attribute("Showtime", "aria-pressed") == "true"
}

test "a routine's name holds in every dance in this browser, but doesn't go in a link" {
  tab = blank_page()
  tap_in(tab, :pip, "hshc w hshc")
  tab.click("Rename Boing")
  tab.type("Name this routine", "Jelly")
  tab.click("Save")
  tab.click("Share")
  expect tab.copied()?.ends_with("/?dance=hshcwhshc---end") == true

  tab.visit("/?dance=-thshc-hshc-end")
  expect lines_of(tab, "script-bo") == "twirl, do Jelly"
  friend = open_tab("/?dance=hshcwhshc---end", browser: "friend")
  expect lines_of(friend, "script-pip") == "do Boing, wait, do Boing"
}

test "a link never replaces the dance that was open" {
  tab = blank_page()
  tap_in(tab, :pip, "s")
  tab.visit("/?dance=h---end")
  tab.click("Undo")
  tab.click("My dance")
  expect track(tab, :pip) == "s"
}
