// Tells of a near repeat, and offers to mend it.
import icons { Icon }
import ../rules/change { Change }
import ../rules/hints { Hint }
import ../state/advice
import ../state/editing
import ../state/studio

pub view HintCard() {
  <div id="hint" class="hint" class.found={advice.hint is not none}>
    <Icon name={icons.lightbulb}/>
    if advice.hint is some(hint) {
      <Offer hint={hint}/>
    } else {
      <p>"Hints turn up here when your moves almost repeat."</p>
    }
  </div>
}

view Offer(hint: Hint) {
  lines = studio.program.line_count()

  <p role="status">
    <strong>"Almost a repeat! "</strong>
    "{instruction(hint.change)}, and {lines} lines become {lines - hint.lines_saved}."
  </p>
  <div class="choices">
    <button class="small" on.click={editing.pick(hint.change.stretch())}>"Show me"</button>
    <button class="small mend" on.click={editing.make(hint.change)}>"Change it"</button>
    if advice.found.size > 1 {
      <button
        class="small ghost icon"
        aria-label="Another hint"
        data-tip="Another hint"
        on.click={advice.next()}
      >
        <Icon name={icons.chevron_right}/>
      </button>
    }
  </div>
}

fn instruction(change: Change) -> Text {
  (name, beat) = (change.dancer.label, change.beat + 1)
  was = studio.dance.track(change.dancer).get(change.beat)?.label else ""
  match change.fix {
    :swap(move) => "Swap {name}'s “{was}” on beat {beat} for “{move.label}”"
    :add(move) => "Give {name} an extra “{move.label}” on beat {beat}"
    :remove => "Take out {name}'s “{was}” on beat {beat}"
  }
}
