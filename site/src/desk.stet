// The player's half of the page.
import icons { Icon }
import viewport
import ./board { Board }
import ./editor { Editor }
import ./guide { Guide }
import ./inspector { Inspector }
import ./session

// This is the width at which desk.css goes to one column.
const narrow = "(width < 34rem)"

pub view Desk() {
  live side = session.current.side()

  // The side view is moved, and not just restyled, so that Tab and a screen reader follow it.
  var is_narrow = Window.matches_media(narrow)

  task follow_window {
    restart on viewport.width

    @is_narrow = Window.matches_media(narrow)
  }

  <section class="desk" aria-label="Your plan">
    <div class="row">
      <h2>"The plan"</h2>
      <span class="muted tally">
        "{session.current.settled_count()} of {@side * @side} settled"
      </span>
      <Tools/>
    </div>
    <div class="worktop">
      <Board/>
      if not @is_narrow { <Inspector/> }
      <Editor/>
    </div>
    <Guide/>
    if @is_narrow { <Inspector/> }
  </section>
}

view Tools() {
  <div class="tools end">
    <Tool label="Undo" disabled={not session.history.can_undo()} on.click={session.step_back()}>
      <Icon name={icons.undo_2}/>
    </Tool>
    <Tool label="Redo" disabled={not session.history.can_redo()} on.click={session.step_forward()}>
      <Icon name={icons.redo_2}/>
    </Tool>
    <Tool label="Start over" disabled={session.is_untouched} on.click={session.start_over()}>
      <Icon name={icons.eraser}/>
    </Tool>
  </div>
}

view Tool(label: Str, children: view(), ...button) {
  <button class="ghost icon" aria-label={label} data-tip={label} ...>children()</button>
}
