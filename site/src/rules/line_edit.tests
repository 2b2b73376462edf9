import ./blocks { count_calls }
import ./fold { fold }
import ./helpers { brief, drawn_dance, every_line, walk }
import ./moves { spell }

fn edits_for(program: Program, block: Block) -> List<Edit> {
  edits: List<Edit> = [
    :swap(:step), :swap(:wait), :remove, :again, :add(:back), :one_more, :one_less,
  ]
  (edits + List.filled_by(program.routines.size, routine => Edit.call(routine))).filter(
    change => change.suits(block)
  )
}

// A model that never edits a program. It changes the tiles in each of the line's places.
fn tiles_edited(dance: Dance, program: Program, line: Line, change: Edit) -> List<List<Move>> {
  times = if line.block(program) is some(:repeat(it, _)) { it } else { 1 }
  var tracks = dance.tracks.map(track => track[..].list())
  for (_, place) in reverse walk(program).filter(it => it.0 == line) {
    was = dance.moves_in(place).list()
    now: List<Move> = match change {
      :swap(move) => [move]
      :remove => []
      :again => was + was
      :add(move) => was + [move]
      :call(routine) => was + program.phrases[routine]
      :one_more => was + was[..was.size / times]
      :one_less => was[was.size / times..].list()
    }

    track = copy tracks[Int(place.dancer)]
    tracks[Int(place.dancer)] = track[..place.from] + now + track[place.to..]
  }

  tracks
}

fn does(program: Program, routine: Size, other: Size) -> Bool {
  routine == other or any inner in 0..program.routines.size {
    count_calls(program.routines[routine], inner) > 0 and does(program, inner, other)
  }
}

fn expected_refusal(program: Program, line: Line, change: Edit, tracks: [List<Move>]) -> Refusal? {
  if (change, line.home) is (:call(called), :routine(home)) and does(program, called, home) {
    return :does_itself
  }

  full = Dancer.all.filter(dancer => tracks[Int(dancer)].size > 48)
  if full.is_empty() { none } else { :no_room(full) }
}

test "each edit to each line changes just that line's tiles, or is refused for a true reason" {
  set_time_limit(120s)
  var refusals = List<Refusal>(), made = 0
  for seed in 0..60 {
    dance = drawn_dance(seed)
    program = fold(dance)
    for line in every_line(program) {
      for change in edits_for(program, line.block(program) else panic("no line")) {
        tracks = tiles_edited(dance, program, line, change)
        refusal = expected_refusal(program, line, change, tracks)
        edited = edit_line(program, line, change) catch e {
          expect refusal == e
          refusals.push(e)
          continue
        }

        expect refusal is none and edited.dance.tracks.map(track => track[..].list()) == tracks
        made += 1
      }
    }
  }

  expect made > 1000 and refusals.has(:does_itself) and refusals.any(it => it is :no_room(_))
}

// A program's text, with each routine named by its moves, so that their order doesn't matter.
fn listing(routines: [List<Block>], scripts: [List<Block>], phrases: [List<Move>]) -> Text {
  cards = List.filled_by(routines.size, at => "{brief([:call(at)])}: {brief(routines[at])}")
  (cards + scripts.map(script => brief(script)))
    .map(
      text => text.chars.list()
        .map(letter => match letter {
          'A'..='Z' => "<{spell(phrases[Int(letter) - Int('A')])}>"
          else => "{letter}"
        })
        .join("")
    )
    .sorted()
    .join("\n")
}

test "the line that's chosen next is the edited or new one, if the program reads as it was edited" {
  set_time_limit(120s)
  var reordered = 0
  for seed in 0..30 {
    program = fold(drawn_dance(seed, most: 18))
    for line in every_line(program) {
      block = line.block(program) else panic("no line")
      for change in edits_for(program, block) {
        edited = edit_line(program, line, change) catch _ { continue }
        now = fold(edited.dance)
        expect (edited.order_in(now) is not none)
          == (listing(edited.routines, edited.scripts, edited.phrases)
            == listing(now.routines, now.scripts, now.phrases))
        tiles = change.tiles_after(block, line.places(program)[0], edited)
        expect tiles.to <= edited.dance.track(tiles.dancer).size
        order = edited.order_in(now) else continue
        next = change.line_after(line, block, order) else continue
        expect next.places(now)[0] == tiles
        expect next.block(now) == renumbered(change.in_place_of(block), order).last()
        if order != order.sorted() { reordered += 1 }
      }
    }
  }

  expect reordered > 0
}
