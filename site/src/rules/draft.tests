import ./moves { spell }

test "a stretch is carried forward, back, onto itself and to another track" {
  draft = Draft(Dance.spelled("slhct", bo: "ww", luna: "w".repeat(47)))
  pair = Stretch { dancer: :pip, from: 1, to: 3 }
  landings = List.filled_by(6, at => draft.relocated(pair, Stretch.gap(:pip, at)))
  expect landings.filter_map(landed => spell((try landed).dance.track(:pip)))
    == ["lhsct", "slhct", "slhct", "slhct", "sclht", "sctlh"]
  expect draft.relocated(pair, Stretch.gap(:bo, 1))?.dance
    == Dance.spelled("sct", bo: "wlhw", luna: "w".repeat(47))
  expect draft.relocated(pair, Stretch.gap(:luna, 0)) is none
}

test "moves are added after the selection, and are then selected" {
  var draft = Draft(Dance.spelled("sh", bo: "ww"))
  expect draft.added([:clap])?.dance == Dance.spelled("shc", bo: "ww")
  draft.select(Stretch.beat(:bo, 0))
  expect draft.added([:hop, :clap])?.dance == Dance.spelled("sh", bo: "whcw")
  expect draft.added([:hop, :clap])?.selection == Stretch { dancer: :bo, from: 1, to: 3 }
}

test "removing takes the selection, or else the move before the gap" {
  var draft = Draft(Dance.spelled("shc"))
  expect draft.removed()?.removed()?.dance == Dance.spelled("s")
  draft.select(Stretch { dancer: :pip, from: 0, to: 2 })
  expect draft.removed()?.dance == Dance.spelled("c")
  expect draft.removed()?.removed() is none
  expect draft.doubled()?.dance == Dance.spelled("shshc")
}
