// A puzzle in which the heights of a town's towers are deduced from sunlight and shadow.
import widgets/toasts
import widgets/tooltips
import ./desk { Desk }
import ./help { Help }
import ./keys
import ./picker { Picker }
import ./session
import ./sketches { Sketches }
import ./stage { Stage }

view Page() {
  var shows_help = false

  <div class="page dark" on.keydown={keys.press(event)}>
    <header>
      <h1>"Shadows Across the Square"</h1>
      <div class="choices"><Picker/></div>
      <button class="ghost" on.click={@shows_help = true}>"How to play"</button>
    </header>
    <main>
      <section class="evidence" aria-label="The model and the sketches">
        <Stage/>
        <Sketches/>
      </section>
      <Desk/>
    </main>
    if @shows_help { <Help on.close={@shows_help = false}/> }
    <toasts.ToastList/>
    // A tooltip would take the Escape that's meant to end a wait.
    if session.awaited is none { <tooltips.Tooltips/> }
  </div>
}
