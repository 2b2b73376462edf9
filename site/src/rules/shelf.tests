test "a dance that's in a save twice, once damaged, is kept along with the others" {
  (good, bad) = (`"mine":{"tracks":[["hop"],[],[]]}`, `"mine":3`)
  twice = each("{good},{bad}", "{bad},{good}", "{good},{good}")
  shelf =
    Shelf.read(`{"dances":{` + twice + `,"slips":{"tracks":[[],[],[]]}}}`) else panic("unread")
  expect shelf.dance(:starter(:mine)) == Dance.spelled("h")
    and shelf.dance(:starter(:slips)) == Dance()
}
