import ./moves { spelled }

fn hops(sizes: [Int]) -> List<List<Move>> { sizes.map(size => List.filled(size, Move.hop)) }

test "a color is used again only when all eight are in use, and one that's freed goes first" {
  ten = badges_for(hops([1, 2, 3, 4, 5, 6, 7, 8, 9, 10]), Map())
  expect ten.map(it => it.tint) == [0, 1, 2, 3, 4, 5, 6, 7, 0, 1]
  next = badges_for(hops([11, 1, 2, 3, 4, 5, 7, 8, 9]), Map(), staying: ten)
  expect next.map(it => it.tint) == [5, 0, 1, 2, 3, 4, 6, 7, 0]
}

test "a routine that Undo brings back gets another name if one that stayed has taken it" {
  (first, second) = (spelled("hshc"), spelled("hwbl"))
  back = badges_for(
    [copy first, copy second],
    Map(),
    staying: badges_for([second], Map()),
    returning: badges_for([first], Map()),
  )
  expect back.map(it => it.name) == ["Popcorn", "Boing"]
}

test "renaming a routine has its name worked out afresh, unless that was picked and still is" {
  (was, given, shown): (Badge, List<Text>, Text) = each(
    (Badge { moves: "h", name: "Jelly 2", tint: 3, given: "Jelly" }, ["Jelly"], "Jelly"),
    (Badge { moves: "h", name: "Jelly", tint: 3, is_inherited: true }, [], "Boing"),
    (Badge { moves: "h", name: "Popcorn", tint: 3 }, [], "Popcorn"),
  )
  given_names: GivenNames = Map.of(given, name => ("h", copy name))
  expect badges_for(hops([1]), given_names, staying: [copy was], renamed: spelled("c"))
    == [copy was]
  now = badges_for(hops([1]), given_names, staying: [was], renamed: spelled("h"))
  expect now.map(it => (copy it.name, it.tint, it.is_inherited)) == [(shown, 3, false)]
}

test "a badge stays with its old moves unless the new ones are a routine, and then they're a newcomer" {
  (was, now) = (spelled("hshc"), spelled("hshcc"))
  badges = badges_for([copy was], Map())
  (after, expected): (List<List<Move>>, List<Text>) =
    each(([copy was], ["Boing"]), ([copy was, copy now], ["Popcorn", "Boing"]))
  staying = follow_edit(badges, [was], [now], after)
  expect badges_for(after, Map(), staying: staying).map(it => it.name) == expected
}

test "of two routines that an edit makes the same, the first keeps its badge" {
  before = ["hhhh", "hhhhsc", "shhhhc"].map(letters => spelled(letters))
  edited = ["", "sc", "sc"].map(letters => spelled(letters))
  staying = follow_edit(badges_for(before, Map()), before, edited, [spelled("sc")])
  expect staying.map(it => it.moves) == ["hhhh", "sc", "shhhhc"]
}
