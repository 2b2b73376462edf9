test "moves are added, swapped and removed on one track alone" {
  dance = Dance.spelled("shc", bo: "ww")
  expect dance.replaced(Stretch.gap(:pip, 1), spelled("lr")) == Dance.spelled("slrhc", bo: "ww")
  expect dance.replaced(Stretch.beat(:bo, 1), [:hop]) == Dance.spelled("shc", bo: "wh")
  expect dance.replaced(Stretch { dancer: :pip, from: 0, to: 2 }, [])
    == Dance.spelled("c", bo: "ww")
  expect dance.replaced(Stretch.gap(:luna, 1), [:hop]) is none
}

test "a full track takes no more moves, but one can still be swapped" {
  full = Dance.spelled("h".repeat(48))
  expect full.replaced(Stretch.gap(:pip, 0), [:clap]) is none
  expect full.replaced(Stretch.beat(:pip, 0), [:clap]) == Dance.spelled("c" + "h".repeat(47))
}

test "a dance lasts as long as its longest track" {
  dance = Dance.spelled("s", bo: "hhh", luna: "cc")
  expect dance.beats() == 3 and dance.move_count() == 6
  expect Dance().beats() == 0
}
