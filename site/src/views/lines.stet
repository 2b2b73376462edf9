// Draws a list of blocks as instructions, with each loop wrapped round its body.
import icons { Icon }
import ../rules/blocks { Block }
import ../state/studio
import ./move_icon { MoveIcon }

pub view Lines(blocks: [Block]) {
  <ol>
    for line, block in blocks key line { <Line block={block}/> }
  </ol>
}

view Line(block: Block) {
  match block {
    :move(move) => <li>
      <div class="line move-{move.name}">
        <MoveIcon move={move}/><span class="words">{move.label}</span>
      </div>
    </li>
    :call(routine) => <li>
      <div class="line call tint-{routine % 4}">
        <Icon name={icons.sparkles}/>
        <span class="words">"do {studio.routine_names.get(routine) else ""}"</span>
      </div>
    </li>
    :repeat(times, body) => <li class="loop">
      <div class="line top">
        <Icon name={icons.repeat}/><span class="words">"repeat {times}"</span>
      </div>
      <Lines blocks={body}/>
      <div class="foot"></div>
    </li>
  }
}
