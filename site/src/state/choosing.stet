// The line that the tools act on. The selection is then its first place on that track, so whatever
// changes the selection or the dance ends the choice.
import ../rules/dance { Stretch }
import ../rules/line { Line }
import ./studio

pub var line: Line? = none
pub live block = @line?.block(studio.program)
pub live places: List<Stretch> = @line?.places(studio.program) else []

pub fn choose(chosen: Line) { @line = chosen }

pub fn end() { @line = none }
