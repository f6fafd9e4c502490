import widgets/tabs
import widgets/toasts
import ./desk
import ./replacing
import ./views/board { Board }
import ./views/findings { Findings }
import ./views/stack { Stack }
import ./views/tab_row { MeasuredTabRow, TabRow }
import ./views/toolbar { SheetBar, Toolbar }
import ./views/totals { Totals }
import ./views/undo_keys { hear_undo_key }
import ./wording

with TabRow = MeasuredTabRow {}

view Page() {
  <div class="app" on.keydown={hear_undo_key(event)}>
    <header class="masthead">
      <h1>"Spectral Sequence " <em>"Scratch Grid"</em></h1>
      <Toolbar/>
    </header>
    if desk.is_sheet_unreadable {
      <p class="alert warning" role="alert">
        "Your saved sheet couldn't be read, so this is an example."
      </p>
    }
    if replacing.is_list_unreadable {
      <p class="alert warning" role="alert">"Your replaced sheets couldn't be read."</p>
    }
    <main>
      <section class="paper" aria-label="Sheet">
        <SheetBar/>
        <Stack/>
        <tabs.Panel id="pages">
          <Board/>
          <Totals/>
        </tabs.Panel>
        <Legend/>
      </section>
      <Findings/>
    </main>
    <toasts.ToastList/>
  </div>
}

view Legend() {
  <ul class="legend" aria-label="Key">
    <li><span class="field typed positive">"2"</span>"typed"</li>
    <li><span class="field forced positive">"2"</span>"forced"</li>
    <li><span class="field">"0–2"</span>"still open"</li>
    <li><span class="field narrowed forced">"2"</span>"narrower than typed"</li>
    <li><span class="stroke positive"></span>"must act"</li>
    <li><span class="stroke undecided"></span>"may act"</li>
    <li><span class="stroke zero"></span>"can't act"</li>
    <li>
      if desk.shape.has_open_edge() { <span class="swatch"></span> }
      {wording.outside(desk.shape)}
    </li>
  </ul>
}
