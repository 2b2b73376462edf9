// A routine's lines, with buttons to rename it and to use it again.
import icons { Icon }
import widgets/dialog
import ../rules/line { Line }
import ../rules/marks { in_routine }
import ../rules/moves { Move }
import ../rules/names { longest_name }
import ../rules/spans { first_use }
import ../state/editing
import ../state/naming
import ../state/playback
import ../state/pressing
import ../state/studio
import ./lines { Lines }

pub view RoutineCard(routine: Size, on.rename: List<Move>) {
  body = studio.program.routines.get(routine) else return
  phrase = studio.program.phrases[routine]
  start = first_use(studio.program, routine, studio.selection.dancer) else return
  name = naming.name_of(routine)

  <section
    id="routine-{routine}"
    class="routine tint-{naming.tint_of(routine)}"
    aria-label="The routine {name}"
  >
    <header>
      <h3>
        <button
          class="plain title"
          aria-label="Rename {name}"
          data-tip="Rename it"
          on.click={on.rename(phrase)}
        >
          <span>{name}</span><Icon name={icons.pencil}/>
        </button>
      </h3>
      <button
        class="plain use"
        aria-label="Add {name}"
        data-tip={
          if editing.has_line {
            "Add it after the chosen line"
          } else {
            "Add it to {studio.selection.dancer.label}'s track"
          }
        }
        on.click={pressing.tap(:routine(routine))}
        on.pointerdown={pressing.begin(:routine(routine), event.handle)}
      >
        <Icon name={icons.plus}/>
      </button>
    </header>
    <Lines
      blocks={body}
      first={Line { home: :routine(routine) }}
      marks={in_routine(playback.marks, routine)}
      start={start}
    />
  </section>
}

// The routine is known by its moves, since its position in the program changes as the dance does.
pub view RenameDialog(phrase: [Move], on.close) {
  var name = naming.name_of_phrase(phrase) else ""
  live is_taken = naming.is_name_taken(@name.trim(), phrase)

  fn save() {
    if @is_taken { return }
    naming.rename(phrase, @name.trim())
    on.close()
  }

  <dialog.Dialog aria-label="Name this routine" on.close={on.close()}>
    <form on.submit={save()}>
      <label>
        "Name this routine"
        <input
          autofocus
          autocomplete="off"
          maxlength={longest_name}
          aria-invalid={@is_taken}
          value={edit @name}
        />
      </label>
      <small role="status" class.danger={@is_taken}>
        if @is_taken {
          "Another routine has that name."
        } else {
          "Leave it empty to have one picked for you."
        }
      </small>
      <footer>
        <button type="button" on.click={on.close()}>"Cancel"</button>
        <button class="primary" disabled={@is_taken}>"Save"</button>
      </footer>
    </form>
  </dialog.Dialog>
}
