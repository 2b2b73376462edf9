// Sending a dance to a friend as a link, and opening one that was sent.
import browser
import router
import widgets/toasts
import ../rules/link { from_link, to_link }
import ./opening
import ./studio

pub action copy_link() {
  skip if running

  link = "{window.location.origin}{window.location.pathname}?dance={to_link(studio.dance)}"
  if await Clipboard.write(link) {
    toasts.show("A link to this dance is copied. Paste it to a friend!", kind: :success)
  } else {
    toasts.show("Copy this link to share the dance: {link}", duration: 0s)
  }
}

pub fn open_link() {
  text = router.query("dance") else return
  if from_link(text) is some(dance) {
    opening.receive(dance)
  } else {
    toasts.show(
      "That link has no dance in it. Part of it may be missing.",
      kind: :warning,
      duration: 10s,
    )
  }

  // Otherwise a reload would go back to this dance from whichever is open.
  router.replace("./")
}
