test "a dance that's in a save twice, once damaged, is kept along with the others" {
  (good, bad) = (`"mine":{"tracks":[["hop"],[],[]]}`, `"mine":3`)
  twice = each("{good},{bad}", "{bad},{good}", "{good},{good}")
  shelf =
    Shelf.read(`{"dances":{` + twice + `,"slips":{"tracks":[[],[],[]]}}}`) else panic("unread")
  expect shelf.dance(:starter(:mine)) == Dance.spelled("h")
    and shelf.dance(:starter(:slips)) == Dance()
}

// Few enough that a run often comes back to one.
type Friend = hop | clap | twirl | wait
type Step = receive(Friend) | add_to(Friend) | remove(Friend)

test "friends' dances keep their numbers and edits through any run of links and removals" (
  steps: List<Step>,
) {
  var shelf = Shelf(), expected = List<(Int, Title, Dance)>()
  for index, step in steps {
    friend = match step {
      :receive(it) | :add_to(it) | :remove(it) => it
    }

    sent = Dance.spelled(friend.name.first_bytes(1))
    title = Title.shared(sent)
    at = expected.find_where(it => it.1 == title)
    match step {
      :receive(_) => {
        shelf.receive(sent)
        if at is none {
          expected.push(((expected.map(it => it.0).max() else 0) + 1, title, sent))
        }
      }
      :add_to(_) => {
        edited = Dance.spelled("s".repeat(index % 48))
        shelf.keep(title, Snapshot { dance: edited })
        if at is some(found) { expected[found].2 = edited }
      }
      :remove(_) => {
        shelf.remove(sent)
        expected.retain(it => it.1 != title)
      }
    }

    shelf = Shelf.read(json.encode(shelf)) else panic("a save can't be read")
    expect shelf.from_friends().map(it => (it.0, copy it.1, shelf.dance(it.1))) == expected
  }
}
