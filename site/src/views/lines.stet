// Draws a list of blocks as instructions, with each loop wrapped round its body. The lines that the
// dancers are on light up, and tapping a line chooses it and selects its moves on the timeline.
import icons { Icon }
import ../rules/blocks { Block }
import ../rules/dance { Stretch }
import ../rules/line { Line }
import ../rules/marks { Mark, in_body, loop_counts, on_line }
import ../rules/spans { stretch_of_line }
import ../state/choosing
import ../state/editing
import ../state/naming
import ../state/studio
import ./critter { Portrait }
import ./move_icon { MoveIcon }

// `first` is the line of the first block, and `start` is where that's first done on the timeline.
pub view Lines(blocks: [Block], first: Line, marks: [Mark], start: Stretch) {
  <ol>
    for at, block in blocks key at {
      line = Line { ..first, at }
      here = on_line(marks, at)
      stretch = stretch_of_line(studio.program, blocks, at, start)
      if block is :repeat(times, body) {
        <Loop line={line} times={times} body={body} marks={here} stretch={stretch}/>
      } else {
        <Instruction
          block={block}
          marks={here}
          is_chosen={choosing.line == line}
          on.pick={editing.pick_line(line, stretch)}
        />
      }
    }
  </ol>
}

view Instruction(block: Block, marks: [Mark], is_chosen: Bool, on.pick) {
  is_lit = not marks.is_empty()

  <li class="instruction" class.lit={is_lit} style.--faces={marks.size}>
    if block is :move(move) {
      <button
        class="plain line move-{move.name}"
        class.chosen={is_chosen}
        aria-pressed={is_chosen}
        aria-current={is_lit}
        on.click={on.pick()}
      >
        <MoveIcon move={move}/><span class="words">{move.label}</span>
      </button>
    } else if block is :call(routine) {
      <button
        class="plain line call tint-{naming.tint_of(routine)}"
        class.chosen={is_chosen}
        aria-pressed={is_chosen}
        aria-current={is_lit}
        on.click={on.pick()}
      >
        <Icon name={icons.sparkles}/><span class="words">"do {naming.name_of(routine)}"</span>
      </button>
    }
    <span class="riders">
      for mark in marks key mark.dancer {
        <span
          class="rider dancer-{mark.dancer.name}"
          role="img"
          aria-label="{mark.dancer.label} is here"
        >
          <Portrait dancer={mark.dancer}/>
        </span>
      }
    </span>
  </li>
}

view Loop(line: Line, times: Size, body: [Block], marks: [Mark], stretch: Stretch) {
  is_chosen = choosing.line == line

  <li class="loop">
    <button
      class="plain line top"
      class.chosen={is_chosen}
      aria-pressed={is_chosen}
      on.click={editing.pick_line(line, stretch)}
    >
      <Icon name={icons.repeat}/><span class="words">"repeat {times}"</span>
    </button>
    <Lines blocks={body} first={line.inside()} marks={in_body(marks)} start={stretch}/>
    <div class="foot">
      for (dancer, count) in loop_counts(marks) key dancer {
        <span
          class="count dancer-{dancer.name}"
          role="img"
          aria-label="{dancer.label} is on time {count} of {times}"
        >
          "{count} of {times}"
        </span>
      }
    </div>
  </li>
}
