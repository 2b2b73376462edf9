import icons { Icon }
import widgets/dialog
import widgets/menus
import ../rules/dance { Dance }
import ../rules/shelf { Starter, Title, original }
import ../state/editing
import ../state/opening
import ../state/saving
import ../state/sharing
import ../state/studio
import ./help { Help }
import ./in_words { InWords }

pub view TopBar() {
  var shows_help = false
  var shows_words = false

  <header class="top">
    <h1>"From Timeline to "<span>"Loops"<Icon name={icons.repeat}/></span></h1>
    <div class="segmented dances" role="group" aria-label="Dances">
      for starter in Starter.all {
        <Choice title={:starter(starter)}>
          if starter == :mine { <Icon name={icons.pencil}/> }
          {starter.label}
        </Choice>
      }
      match opening.from_friends {
        [] => {}
        [(_, only)] => <Choice title={only}>"From a friend"</Choice>
        else => <FromFriends/>
      }
    </div>
    <div class="extras">
      if studio.title is :shared(sent) { <Remove key={sent} sent={sent}/> }
      <button
        class="ghost"
        aria-label="Start over"
        disabled={studio.dance == original(studio.title)}
        on.click={editing.start_over()}
      >
        <Icon name={icons.rotate_ccw}/><span class="words-if-room">"Start over"</span>
      </button>
      <button class="ghost say" disabled={studio.dance.beats() == 0} on.click={@shows_words = true}>
        <Icon name={icons.speech}/>"In words"
      </button>
      <button
        class="ghost"
        aria-label="Share"
        disabled={studio.dance.beats() == 0}
        on.click={sharing.copy_link()}
      >
        <Icon name={icons.link}/><span class="words-if-room">"Share"</span>
      </button>
      <button class="ghost" aria-label="Help" on.click={@shows_help = true}>
        <Icon name={icons.circle_question_mark}/><span class="words-if-room">"Help"</span>
      </button>
    </div>
    if @shows_words { <InWords on.close={@shows_words = false}/> }
    if @shows_help { <Help on.close={@shows_help = false}/> }
  </header>
}

view Choice(title: Title, children: view()) {
  <button class="choice" aria-pressed={title == studio.title} on.click={opening.open(title)}>
    children()
  </button>
}

view FromFriends() {
  <menus.Menu class="choice" aria-pressed={studio.title is :shared(_)}>
    view label() { "From friends" <Icon name={icons.chevron_down}/> }
    for (number, title) in opening.from_friends key number {
      <menus.RadioItem checked={title == studio.title} on.click={opening.open(title)}>
        "Friend's dance {number}"
      </menus.RadioItem>
    }
  </menus.Menu>
}

// The question goes when this does, so an answer is never taken to be about another dance.
view Remove(sent: Dance) {
  var is_asking = false

  task ask {
    run while @is_asking

    is_sure = await dialog.confirm(
      "Remove this dance?",
      detail: "Your edits to it will go too.",
      accept: "Remove it",
      is_destructive: true,
    )
    if is_sure { saving.remove(sent) }
    @is_asking = false
  }

  <button
    class="ghost remove"
    aria-label="Remove this dance"
    data-tip="Remove this dance"
    on.click={@is_asking = true}
  >
    <Icon name={icons.trash}/><span>"Remove this dance"</span>
  </button>
}
