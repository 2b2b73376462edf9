import icons { Icon }
import ../rules/shelf { original }
import ../state/editing
import ../state/sharing
import ../state/studio
import ./help { Help }

pub view TopBar() {
  var shows_help = false

  <header class="top">
    <h1>"From Timeline to "<span>"Loops"<Icon name={icons.repeat}/></span></h1>
    <div class="segmented dances" role="group" aria-label="Dances">
      for title in studio.titles {
        <button aria-pressed={title == studio.title} on.click={editing.open(title)}>
          if title == :mine { <Icon name={icons.pencil}/> }
          {title.label}
        </button>
      }
    </div>
    <div class="extras">
      <button
        class="ghost"
        aria-label="Start over"
        disabled={studio.dance == original(studio.title)}
        on.click={editing.start_over()}
      >
        <Icon name={icons.rotate_ccw}/><span class="words-if-room">"Start over"</span>
      </button>
      <button
        class="ghost"
        aria-label="Share"
        disabled={studio.dance.beats() == 0}
        on.click={sharing.copy_link()}
      >
        <Icon name={icons.link}/><span class="words-if-room">"Share"</span>
      </button>
      <button class="ghost" aria-label="Help" on.click={@shows_help = true}>
        <Icon name={icons.circle_question_mark}/><span class="words-if-room">"Help"</span>
      </button>
    </div>
    if @shows_help { <Help on.close={@shows_help = false}/> }
  </header>
}
