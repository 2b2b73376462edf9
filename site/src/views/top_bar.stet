import icons { Icon }
import widgets/menus
import ../rules/shelf { Starter, Title, original }
import ../state/editing
import ../state/sharing
import ../state/studio
import ./help { Help }

pub view TopBar() {
  var shows_help = false

  <header class="top">
    <h1>"From Timeline to "<span>"Loops"<Icon name={icons.repeat}/></span></h1>
    <div class="segmented dances" role="group" aria-label="Dances">
      for starter in Starter.all {
        <Choice title={:starter(starter)}>
          if starter == :mine { <Icon name={icons.pencil}/> }
          {starter.label}
        </Choice>
      }
      match studio.from_friends {
        [] => {}
        [only] => <Choice title={only}>"From a friend"</Choice>
        else => <FromFriends/>
      }
    </div>
    <div class="extras">
      <button
        class="ghost"
        aria-label="Start over"
        disabled={studio.dance == original(studio.title)}
        on.click={editing.start_over()}
      >
        <Icon name={icons.rotate_ccw}/><span class="words-if-room">"Start over"</span>
      </button>
      <button
        class="ghost"
        aria-label="Share"
        disabled={studio.dance.beats() == 0}
        on.click={sharing.copy_link()}
      >
        <Icon name={icons.link}/><span class="words-if-room">"Share"</span>
      </button>
      <button class="ghost" aria-label="Help" on.click={@shows_help = true}>
        <Icon name={icons.circle_question_mark}/><span class="words-if-room">"Help"</span>
      </button>
    </div>
    if @shows_help { <Help on.close={@shows_help = false}/> }
  </header>
}

view Choice(title: Title, children: view()) {
  <button class="choice" aria-pressed={title == studio.title} on.click={editing.open(title)}>
    children()
  </button>
}

view FromFriends() {
  <menus.Menu class="choice" aria-pressed={studio.title is :shared(_)}>
    view label() { "From friends" <Icon name={icons.chevron_down}/> }
    for index, title in studio.from_friends key index {
      <menus.RadioItem checked={title == studio.title} on.click={editing.open(title)}>
        "Friend's dance {index + 1}"
      </menus.RadioItem>
    }
  </menus.Menu>
}
