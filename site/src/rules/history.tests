import ./dance { Dance }

const mine = Title.starter(:mine)

fn make(edit history: History, letters: Str) {
  expect history.change(Draft(Dance.spelled(letters)), [])
}

fn aside_after_saving(history: History) -> Snapshot? {
  var shelf = Shelf()
  history.save_in(edit shelf, [])
  shelf.set_aside_from(mine)
}

test "a dance that's emptied by hand isn't set aside" {
  var history = History.open(Shelf(), mine)
  for letters in ["h", ""] { make(edit history, letters) }
  expect aside_after_saving(history) is none
}

test "a Start over that's redone sets aside the names that were given after its Undo" {
  var history = History.open(Shelf(), mine)
  make(edit history, "hshcwhshc")
  history.start_over([Badge { moves: "hshc", name: "Boing", tint: 0 }])
  _ = history.undo([])
  jelly = Badge { moves: "hshc", name: "Jelly", tint: 0, given: "Jelly" }
  _ = history.redo([copy jelly])
  expect aside_after_saving(history)
    == Snapshot { dance: Dance.spelled("hshcwhshc"), badges: [jelly] }
}
