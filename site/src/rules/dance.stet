// The timeline, which has a track of moves for each dancer, and the ways to edit it.
import json { Json }
import ./moves { Dancer, Move, spelled }

pub const max_beats = 48

pub type Track = List<Move> where it.size <= max_beats

pub type Dance { pub readonly tracks: List<Track> }
  claim @tracks.size == Dancer.all.size

pub Dance is Json

// The beats `from..to` of one dancer's track. An empty stretch is the gap before beat `from`.
pub data Stretch { dancer: Dancer, from: Size, to: Size } where from <= to

pub fn Stretch.gap(dancer: Dancer, at: Size) -> Stretch { Stretch { dancer, from: at, to: at } }

pub fn Stretch.beat(dancer: Dancer, at: Size) -> Stretch {
  Stretch { dancer, from: at, to: at + 1 }
}

pub fn Stretch.of_size(dancer: Dancer, from: Size, size: Size) -> Stretch {
  Stretch { dancer, from, to: from + size }
}

pub fn Stretch.size(self) -> Size { @to - @from }

pub fn Stretch.has(self, dancer: Dancer, beat: Int) -> Bool {
  dancer == @dancer and @from <= beat < @to
}

pub fn Dance.new(pip: Track = [], bo: Track = [], luna: Track = []) -> Dance {
  Dance { tracks: [pip, bo, luna] }
}

pub fn Dance.spelled(pip: Str, bo: Str = "", luna: Str = "") -> Dance {
  Dance(pip: spelled(pip), bo: spelled(bo), luna: spelled(luna))
}

pub fn Dance.track(self, dancer: Dancer) -> [Move] { @tracks[Int(dancer)] }

pub fn Dance.moves_in(self, stretch: Stretch) -> [Move] {
  @track(stretch.dancer)[stretch.from..stretch.to]
}

pub fn Dance.end_of(self, dancer: Dancer) -> Stretch { Stretch.gap(dancer, @track(dancer).size) }

// The dance lasts as long as its longest track.
pub fn Dance.beats(self) -> Size {
  claim every dancer: Dancer { @track(dancer).size <= result }
  claim any dancer in Dancer.all { @track(dancer).size == result }

  @tracks.map(track => track.size).max() else 0
}

pub fn Dance.move_count(self) -> Int { @tracks.sum(track => track.size) }

// Puts `moves` in place of a stretch, which is how moves are added, swapped and removed. It's none
// if the stretch isn't on the track, or the track would be too long.
pub fn Dance.replaced(self, stretch: Stretch, moves: [Move]) -> Dance? {
  spec was = @track(stretch.dancer)
  claim (result is none)
    == (stretch.to > was.size or was.size - stretch.size() + moves.size > max_beats)
  claim if result is some(now) {
    now.track(stretch.dancer) == was[..stretch.from] + moves + was[stretch.to..]
      and every other: Dancer { other == stretch.dancer or now.track(other) == @track(other) }
  }

  track = @track(stretch.dancer)
  if stretch.to > track.size or moves.size > max_beats - track.size + stretch.size() { return none }

  var tracks = copy @tracks
  tracks[Int(stretch.dancer)] = track[..stretch.from] + moves + track[stretch.to..]
  Dance { tracks }
}
