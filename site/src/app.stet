// A puzzle in which the heights of a town's towers are deduced from sunlight and shadow.
import widgets/tooltips
import ./desk { Desk }
import ./keys
import ./picker { Picker }
import ./sketches { Sketches }
import ./stage { Stage }

view Page() {
  <div class="page dark" on.keydown={keys.press(event)}>
    <header><h1>"Shadows Across the Square"</h1><Picker/></header>
    <main>
      <section class="evidence" aria-label="The model and the sketches">
        <Stage/>
        <Sketches/>
      </section>
      <Desk/>
    </main>
    <tooltips.Tooltips/>
  </div>
}
