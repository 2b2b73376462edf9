// The program in sentences, to read aloud or to copy.
import widgets/dialog
import ../rules/sentences { sentences }
import ../state/naming
import ../state/studio

data Copying { words: Text, was_allowed: Bool }

pub view InWords(on.close) {
  var last_copy: Copying? = none
  live said = sentences(studio.program, naming.names)
  live plain_text = @said.join("\n")

  action copy_words() {
    restart if running

    @last_copy = none
    words = copy @plain_text
    was_allowed = await Clipboard.write(words)
    @last_copy = Copying { words, was_allowed }
  }

  <dialog.Dialog class="in-words" aria-label="The program in words" on.close={on.close()}>
    <h2>"The program in words"</h2>

    // It takes the focus, so that the keys can scroll it.
    <div id="sentences" role="region" aria-label="Sentences" tabindex="0" autofocus>
      for at, sentence in @said key at { <div class="sentence">{sentence}</div> }

      // Another tab can empty the dance while this is open.
      if @said.is_empty() { <p class="muted">"No moves yet."</p> }
    </div>
    <footer>
      // "Copied!" is no longer true once another tab has changed the words.
      <p role="status">
        if @last_copy is some(last) and last.words == @plain_text {
          if last.was_allowed { "Copied!" } else { "Select the words to copy them." }
        }
      </p>
      <button class="primary" disabled={@said.is_empty()} on.click={copy_words()}>"Copy"</button>
      <button on.click={on.close()}>"Close"</button>
    </footer>
  </dialog.Dialog>
}
