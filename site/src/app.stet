import site
import widgets/dialog
import widgets/toasts
import widgets/tooltips
import ./state/carrying
import ./state/keys
import ./state/pressing
import ./state/saving
import ./state/sharing
import ./state/speaker { BrowserSpeaker, Speaker }
import ./views/ghost { Ghost }
import ./views/hint_card { HintCard }
import ./views/palette { Palette, Tools }
import ./views/program_panel { ProgramPanel }
import ./views/scrolling { BrowserScrolling, Scrolling }
import ./views/stage { Stage }
import ./views/timeline { Timeline }
import ./views/top_bar { TopBar }
import ./views/transport { Transport }

// The page works in any folder of a site.
const config = site.Config { base: "./" }

with Scrolling = BrowserScrolling {}, Speaker = BrowserSpeaker {}

claim before saving.remove(_) { dialog.confirm returned true }

view Page() {
  // Opening a link saves, so any damage has to be seen to first.
  task start {
    saving.report_damage()
    sharing.open_link()
  }

  <div
    class="studio"
    on.mount={pressing.listen()}
    on.keydown={keys.press(event)}
    on.touchmove={if carrying.drag.is_lifted { event.prevent_default() }}
  >
    <TopBar/>
    <main class="rooms">
      <section class="theater" aria-label="Stage"><Stage/><Transport/></section>
      <ProgramPanel/>
      <section class="panel editor" aria-label="Timeline">
        <div class="shelf"><Palette/><HintCard/><Tools/></div>
        <Timeline/>
      </section>
    </main>
    if carrying.cargo is not none { <Ghost/> }
    <dialog.ConfirmDialog/>
    <toasts.ToastList/>
    <tooltips.Tooltips/>
  </div>
}
