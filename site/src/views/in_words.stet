// The program in sentences, to read aloud or to copy.
import widgets/dialog
import ../rules/sentences { sentences }
import ../state/studio

pub view InWords(on.close) {
  live said = sentences(studio.program, studio.names)

  <dialog.Dialog class="in-words" aria-label="The program in words" on.close={on.close()}>
    <h2>"The program in words"</h2>

    // It takes the focus, so that the keys can scroll it.
    <div id="sentences" role="region" aria-label="Sentences" tabindex="0" autofocus>
      for at, sentence in @said key at { <div class="sentence">{sentence}</div> }

      // Another tab can empty the dance while this is open.
      if @said.is_empty() { <p class="muted">"No moves yet."</p> }
    </div>
    <footer>
      <button on.click={on.close()}>"Close"</button>
    </footer>
  </dialog.Dialog>
}
