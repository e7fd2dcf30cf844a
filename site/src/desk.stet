// The player's half of the page.
import icons { Icon }
import ./board { Board }
import ./editor { Editor }
import ./guide { Guide }
import ./inspector { Inspector }
import ./session

pub view Desk() {
  live side = session.current.side()

  <section class="desk" aria-label="Your plan">
    <div class="row">
      <h2>"The plan"</h2>
      <span class="muted tally">
        "{session.current.settled_count()} of {@side * @side} settled"
      </span>
      <Tools/>
    </div>
    <div class="worktop"><Board/><Inspector/><Editor/></div>
    <Guide/>
  </section>
}

view Tools() {
  <div class="tools end">
    <Tool label="Undo" disabled={not session.history.can_undo()} on.click={session.step_back()}>
      <Icon name={icons.undo_2}/>
    </Tool>
    <Tool label="Redo" disabled={not session.history.can_redo()} on.click={session.step_forward()}>
      <Icon name={icons.redo_2}/>
    </Tool>
    <Tool label="Start over" disabled={session.is_untouched} on.click={session.start_over()}>
      <Icon name={icons.eraser}/>
    </Tool>
  </div>
}

view Tool(label: Str, children: view(), ...button) {
  <button class="ghost icon" aria-label={label} data-tip={label} ...>children()</button>
}
