import widgets/toasts
import widgets/tooltips
import ./views/palette { Palette, Tools }
import ./views/program_panel { ProgramPanel }
import ./views/scrolling { BrowserScrolling, Scrolling }
import ./views/stage { Stage }
import ./views/timeline { Timeline }
import ./views/transport { Transport }

with Scrolling = BrowserScrolling {}

view Page() {
  <div class="studio">
    <header class="top"><h1>"From Timeline to Loops"</h1></header>
    <main class="rooms">
      <section class="theater" aria-label="Stage"><Stage/><Transport/></section>
      <ProgramPanel/>
      <section class="panel editor" aria-label="Timeline">
        <div class="shelf"><Palette/><Tools/></div>
        <Timeline/>
      </section>
    </main>
    <toasts.ToastList/>
    <tooltips.Tooltips/>
  </div>
}
