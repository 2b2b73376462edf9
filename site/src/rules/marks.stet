// Follows the dancers' spots down through a program, so that each line knows who is on it.
import ./moves { Dancer }
import ./program { Program }
import ./spot { Spot, locate }

// A dancer's spot, counted from the list of blocks that's being drawn.
pub data Mark { dancer: Dancer, spot: Spot }

// There's a mark in the script of each dancer who hasn't finished.
pub fn marks_at(program: Program, beat: Size) -> List<Mark> {
  Dancer.all.filter_map(dancer => Mark { dancer, spot: try locate(program, dancer, beat) })
}

pub fn in_routine(marks: [Mark], routine: Size) -> List<Mark> {
  marks.filter_map(mark => Mark { ..mark, spot: try mark.spot.within(routine) })
}

pub fn on_line(marks: [Mark], line: Size) -> List<Mark> {
  marks.filter(mark => mark.spot.line() == line)
}

// For the marks on a loop's line, where they are in its body.
pub fn in_body(marks: [Mark]) -> List<Mark> {
  marks.filter_map(mark => if mark.spot is :in_loop(_, _, inner) {
    Mark { ..mark, spot: inner }
  } else {
    none
  })
}

// For the marks on a loop's line, which time round each dancer is on, counting from 1.
pub fn loop_counts(marks: [Mark]) -> List<(Dancer, Int)> {
  marks.filter_map(mark => if mark.spot is :in_loop(_, done, _) {
    (mark.dancer, done + 1)
  } else {
    none
  })
}
