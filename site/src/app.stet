// A puzzle in which the heights of a town's towers are deduced from sunlight and shadow.
import ./board { Board }
import ./editor { Editor }
import ./inspector { Inspector }
import ./session
import ./sketches { Sketches }
import ./stage { Stage }

view Page() {
  <div class="page dark">
    <header><h1>"Shadows Across the Square"</h1></header>
    <main>
      <section class="evidence" aria-label="The model and the sketches">
        <Stage/><Sketches/>
      </section>
      <Desk/>
    </main>
  </div>
}

view Desk() {
  live side = session.current.side()

  <section class="desk" aria-label="Your plan">
    <div class="row">
      <h2>"The plan"</h2>
      <span class="muted tally">
        "{session.current.settled_count()} of {@side * @side} settled"
      </span>
    </div>
    <div class="worktop"><Board/><Inspector/></div>
    <Editor/>
    if session.is_won { <p role="status">"The town stands again."</p> }
  </section>
}
