// The program, with a column for each dancer and a card for each routine.
import icons { Icon }
import ../rules/dance { Stretch }
import ../rules/line { Line }
import ../rules/marks { in_script }
import ../rules/moves { Dancer, Move }
import ../state/choosing
import ../state/editing
import ../state/playback
import ../state/studio
import ./critter { Portrait }
import ./routine_card { RenameDialog, RoutineCard }
import ./scrolling { Scrolling }
import ./lines { Lines }

pub view ProgramPanel() {
  var renaming: List<Move>? = none

  // A new size of window can move a line out of sight while the dancer stays on it.
  task follow_the_dancers {
    restart on playback.marks, studio.selection.dancer, choosing.line, Window.size()

    is_showing = playback.is_showing
    await next_draw()
    bring_lines_into_sight(is_showing)
  }

  // New lines grow as they appear, so they aren't yet where they'll end up.
  task follow_new_lines {
    restart on studio.dance

    is_showing = playback.is_showing
    await sleep(300ms)
    bring_lines_into_sight(is_showing)
  }

  // A phone has room for one script. A child can swipe to another, and it stays until they next
  // act.
  task show_the_chosen_dancer {
    restart on studio.selection, playback.is_playing, playback.jumps, Window.size()

    await next_draw()
    Scrolling.center("scripts", ".script.dancer-{studio.selection.dancer.name}")
  }

  <section class="panel program" aria-label="Program">
    <header>
      <h2>"The program"</h2>
      <Places/>
      if editing.has_loop { <Times/> }
      <Score/>
    </header>
    <div class="pages">
      <div id="scripts" class="scripts">
        for dancer in Dancer.all { <Script dancer={dancer}/> }
      </div>
      <div id="routines" class="routines">
        for routine in 0..studio.program.routines.size {
          <RoutineCard routine={routine} on.rename={@renaming = value}/>
        }
        if studio.program.routines.is_empty() {
          <p class="note">
            <Icon name={icons.sparkles}/>
            <strong>"No routines yet"</strong>
            "Use the same few moves in different places, and they'll get a name."
          </p>
        }
      </div>
    </div>
    if @renaming is some(phrase) {
      <RenameDialog phrase={phrase} on.close={@renaming = none}/>
    }
  </section>
}

// The routines can't show everyone's line at once, so they follow the dancer who's being edited.
// While the dancers show a line that has just been chosen or edited, that line comes first.
fn bring_lines_into_sight(is_showing: Bool) {
  for dancer in Dancer.all { Scrolling.follow_down("script-{dancer.name}", ".lit") }
  Scrolling.follow_down("routines", ".rider.dancer-{studio.selection.dancer.name}")
  if choosing.line is some(line) and is_showing {
    box = if line.home is :script(dancer) { "script-{dancer.name}" } else { "routines" }
    Scrolling.follow_down(box, ".chosen")
  }
}

view Places() {
  <p class="places" role="status">
    if choosing.places.size > 1 {
      <span class="tag">
        <span class="subject">"This line is "</span>
        <span id="places">"in {choosing.places.size} places"</span>
      </span>
    }
  </p>
}

view Times() {
  <div class="times" role="group" aria-label="The chosen loop">
    <button class="plain" on.click={editing.change_line(:one_less)}>"One less time"</button>
    <button class="plain" on.click={editing.change_line(:one_more)}>"One more time"</button>
  </div>
}

view Score() {
  live moves = studio.dance.move_count()
  live lines = studio.program.line_count()

  <p class="score">
    <span id="score">
      "{@moves.with_noun("move", "moves")} in " <strong>{@lines.with_noun("line", "lines")}</strong>
    </span>
    <span class="gauge" aria-hidden="true">
      <span style.width="{100 * @lines / max(@moves, 1)}%"></span>
    </span>
  </p>
}

view Script(dancer: Dancer) {
  live blocks = studio.program.script(dancer).list()
  live marks = in_script(playback.marks, dancer)

  <section class="script dancer-{dancer.name}" aria-label="{dancer.label}'s program">
    <h3><Portrait dancer={dancer}/>{dancer.label}</h3>
    <div id="script-{dancer.name}" class="scroller">
      if @blocks.is_empty() {
        <p class="note">"No moves yet"</p>
      } else {
        <Lines
          blocks={@blocks}
          first={Line { home: :script(dancer) }}
          marks={@marks}
          start={Stretch.gap(dancer, 0)}
        />
      }
    </div>
  </section>
}
