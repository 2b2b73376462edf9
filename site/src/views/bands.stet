// The bands under a track, which show where its loops and routines fall. Tapping one selects its
// moves.
import icons { Icon }
import ../rules/moves { Dancer }
import ../rules/spans { Span, spans_of }
import ../state/editing
import ../state/naming
import ../state/playback
import ../state/studio

// The track keeps its height as it's edited, so deeper nesting shows only in the program.
const levels = 2

pub view Bands(dancer: Dancer) {
  live spans = spans_of(studio.program, dancer).filter(span => span.depth < levels)

  <div class="bands">
    for span in @spans key (span.depth, span.stretch.from) { <Band span={span}/> }
  </div>
}

view Band(span: Span) {
  stretch = span.stretch
  (text, meaning, look) = match span.cause {
    :round(count, times) => ("{count}", "time {count} of {times} round a loop", none)
    :call(routine) =>
      (naming.name_of(routine), naming.name_of(routine), some(naming.tint_of(routine)))
  }

  <button
    class="plain band tint-{look else 0}"
    class.round={look is none}
    class.now={stretch.has(stretch.dancer, playback.beat)}
    style.--from={stretch.from}
    style.--size={stretch.size()}
    style.--depth={span.depth}
    tabindex="-1"
    aria-label="{stretch.dancer.label}, beats {stretch.from + 1} to {stretch.to}: {meaning}"
    on.click={editing.pick(stretch)}
  >
    if span.cause is :round(1, _) and stretch.size() > 1 { <Icon name={icons.repeat}/> }
    {text}
  </button>
}
