import ./fold { fold }
import ./helpers { drawn_dance, every_line, walk }

test "a line's places are just the beats where a walk through the program is on it, each once" {
  for seed in 0..150 {
    program = fold(drawn_dance(seed))
    visits = walk(program)
    for line in every_line(program) {
      expect line.places(program) == visits.filter(it => it.0 == line).map(it => it.1)
    }
  }
}
