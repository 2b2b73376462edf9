import icons { Icon }
import widgets/dialog
import widgets/shortcuts
import ../state/keys

pub view Help(on.close) {
  <dialog.Dialog class="help" aria-label="How it works" on.close={on.close()}>
    <header>
      <h2>"How it works"</h2>
      <button class="primary" autofocus on.click={on.close()}>"Let's dance"</button>
    </header>
    <ul>
      <li>
        <span class="swatch move-hop"><Icon name={icons.pointer}/></span>
        <p>
          <strong>"Make a dance. "</strong>
          "Tap a dancer and then some moves, or drag moves onto a track. Drag one away to remove it."
        </p>
      </li>
      <li>
        <span class="swatch move-clap"><Icon name={icons.play}/></span>
        <p>
          <strong>"Watch it. "</strong>
          "Press Play, or slide the red playhead along the numbers. The program shows which line each dancer is on."
        </p>
      </li>
      <li>
        <span class="swatch move-twirl"><Icon name={icons.repeat}/></span>
        <p>
          <strong>"Find the loops. "</strong>
          "Moves that repeat become a loop. Moves that turn up in different places become a routine, with a name."
        </p>
      </li>
      <li>
        <span class="swatch move-right"><Icon name={icons.lightbulb}/></span>
        <p>
          <strong>"Make it shorter. "</strong>
          "Each move, “repeat”, “do” and routine name is one line. You only get a loop or a routine if it saves lines, so two hops aren't a loop, but three are."
        </p>
      </li>
      <li>
        <span class="swatch move-step"><Icon name={icons.pencil}/></span>
        <p>
          <strong>"Change a line. "</strong>
          "Tap a line of the program to choose it. Swap it, remove it, do it again or tap a move to go after it, and it changes everywhere that it's done. A loop can go one more time, or one less. Tap a tile or a dancer to let go of the line."
        </p>
      </li>
      <li>
        <span class="swatch move-back"><Icon name={icons.speech}/></span>
        <p>
          <strong>"Say it. "</strong>
          "Tap “In words” to see the program as sentences. Call them out while a friend dances, or copy them to send home."
        </p>
      </li>
    </ul>
    <details><summary>"Keys"</summary><shortcuts.Sheet commands={keys.commands}/></details>
  </dialog.Dialog>
}
