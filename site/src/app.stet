import widgets/toasts
import ./views/palette { Palette, Tools }
import ./views/program_panel { ProgramPanel }
import ./views/timeline { Timeline }

view Page() {
  <div class="studio">
    <header class="top"><h1>"From Timeline to Loops"</h1></header>
    <main class="rooms">
      <ProgramPanel/>
      <section class="panel editor" aria-label="Timeline">
        <div class="shelf"><Palette/><Tools/></div>
        <Timeline/>
      </section>
    </main>
    <toasts.ToastList/>
  </div>
}
