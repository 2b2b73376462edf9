// Going from one dance to another, and keeping up with other tabs.
import ../rules/dance { Dance }
import ../rules/shelf { Title }
import ./naming
import ./playback
import ./saving
import ./studio

pub live from_friends = saving.shelf.from_friends()

pub fn open(title: Title) {
  switch_to(title)
  playback.scrub(0.0)
}

pub fn receive(sent: Dance) {
  saving.receive(sent)
  switch_to(:shared(sent))
}

fn switch_to(title: Title) {
  if title == studio.title { return }
  naming.save_badges()
  studio.load(title)
  saving.note_open(title)
  naming.save_badges()
}

// It may have been removed here, or in another tab.
task leave_a_removed_dance {
  run while not saving.shelf.has(studio.title)

  studio.load(:starter(:mine))
  naming.save_badges_soon()
  playback.scrub(0.0)
}

// If another tab has edited this dance, the history has to go, or Undo would erase that work.
// The same goes for what comes back after a crash.
pub fn catch_up() {
  saving.report_damage()
  if studio.is_behind_the_save() { studio.load(copy studio.title) }
  naming.save_badges_soon()
}
