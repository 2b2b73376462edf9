// Spells a dance in a few letters, to go in a link.
import ./dance { Dance, Track }
import ./moves { read_moves, spell }

// It ends in a word, since chat apps drop a dash from the end of a link, and a cut link then shows.
pub fn to_link(dance: Dance) -> Text { "{dance.tracks.map(track => spell(track)).join("-")}-end" }

pub fn from_link(text: Str) -> Dance? {
  [pip, bo, luna, "end"] = text.split('-').list() else return none
  Dance(pip: try read_track(pip), bo: try read_track(bo), luna: try read_track(luna))
}

fn read_track(letters: Str) -> Track? { Track.of(try read_moves(letters)) }

expect to_link(Dance.spelled("sh", luna: "c")) == "sh--c-end"
expect from_link("sh--c") is none and from_link("sx---end") is none
expect from_link("h".repeat(49) + "---end") is none

test "a dance reads back from its link" (dance: Dance) { expect from_link(to_link(dance)) == dance }
