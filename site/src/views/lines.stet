// Draws a list of blocks as instructions, with each loop wrapped round its body. The lines that the
// dancers are on light up, and tapping a line selects its moves on the timeline.
import icons { Icon }
import ../rules/blocks { Block }
import ../rules/dance { Stretch }
import ../rules/marks { Mark, in_body, loop_counts, on_line }
import ../rules/spans { stretch_of_line }
import ../state/editing
import ../state/studio
import ./critter { Portrait }
import ./move_icon { MoveIcon }

// `start` is where these blocks are first done on the timeline.
pub view Lines(blocks: [Block], marks: [Mark], start: Stretch) {
  <ol>
    for line, block in blocks key line {
      here = on_line(marks, line)
      stretch = stretch_of_line(studio.program, blocks, line, start)
      if block is :repeat(times, body) {
        <Loop times={times} body={body} marks={here} stretch={stretch}/>
      } else {
        <Instruction block={block} marks={here} on.pick={editing.pick(stretch)}/>
      }
    }
  </ol>
}

view Instruction(block: Block, marks: [Mark], on.pick) {
  is_lit = not marks.is_empty()

  <li class="instruction" class.lit={is_lit}>
    if block is :move(move) {
      <button class="plain line move-{move.name}" aria-current={is_lit} on.click={on.pick()}>
        <MoveIcon move={move}/><span class="words">{move.label}</span>
      </button>
    } else if block is :call(routine) {
      <button
        class="plain line call tint-{studio.tint_of(routine)}"
        aria-current={is_lit}
        on.click={on.pick()}
      >
        <Icon name={icons.sparkles}/><span class="words">"do {studio.name_of(routine)}"</span>
      </button>
    }
    <span class="riders">
      for mark in marks key mark.dancer {
        <span
          class="rider dancer-{mark.dancer.name}"
          role="img"
          aria-label="{mark.dancer.label} is here"
        >
          <Portrait dancer={mark.dancer}/>
        </span>
      }
    </span>
  </li>
}

view Loop(times: Size, body: [Block], marks: [Mark], stretch: Stretch) {
  <li class="loop">
    <button class="plain line top" on.click={editing.pick(stretch)}>
      <Icon name={icons.repeat}/><span class="words">"repeat {times}"</span>
    </button>
    <Lines blocks={body} marks={in_body(marks)} start={stretch}/>
    <div class="foot">
      for (dancer, count) in loop_counts(marks) key dancer {
        <span
          class="count dancer-{dancer.name}"
          role="img"
          aria-label="{dancer.label} is on time {count} of {times}"
        >
          "{count} of {times}"
        </span>
      }
    </div>
  </li>
}
