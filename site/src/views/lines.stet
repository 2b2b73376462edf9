// Draws a list of blocks as instructions, with each loop wrapped round its body. The lines that the
// dancers are on light up.
import icons { Icon }
import ../rules/blocks { Block }
import ../rules/marks { Mark, in_body, loop_counts, on_line }
import ../state/studio
import ./critter { Portrait }
import ./move_icon { MoveIcon }

pub view Lines(blocks: [Block], marks: [Mark]) {
  <ol>
    for line, block in blocks key line {
      if block is :repeat(times, body) {
        <Loop times={times} body={body} marks={on_line(marks, line)}/>
      } else {
        <Instruction block={block} marks={on_line(marks, line)}/>
      }
    }
  </ol>
}

view Instruction(block: Block, marks: [Mark]) {
  <li class="instruction" class.lit={not marks.is_empty()}>
    if block is :move(move) {
      <div class="line move-{move.name}" aria-current={not marks.is_empty()}>
        <MoveIcon move={move}/><span class="words">{move.label}</span>
      </div>
    } else if block is :call(routine) {
      <div class="line call tint-{routine % 4}" aria-current={not marks.is_empty()}>
        <Icon name={icons.sparkles}/>
        <span class="words">"do {studio.routine_names.get(routine) else ""}"</span>
      </div>
    }
    <span class="riders">
      for mark in marks key mark.dancer {
        <span
          class="rider dancer-{mark.dancer.name}"
          role="img"
          aria-label="{mark.dancer.label} is here"
        >
          <Portrait dancer={mark.dancer}/>
        </span>
      }
    </span>
  </li>
}

view Loop(times: Size, body: [Block], marks: [Mark]) {
  <li class="loop">
    <div class="line top">
      <Icon name={icons.repeat}/><span class="words">"repeat {times}"</span>
    </div>
    <Lines blocks={body} marks={in_body(marks)}/>
    <div class="foot">
      for (dancer, count) in loop_counts(marks) key dancer {
        <span
          class="count dancer-{dancer.name}"
          role="img"
          aria-label="{dancer.label} is on time {count} of {times}"
        >
          "{count} of {times}"
        </span>
      }
    </div>
  </li>
}
