// One message at a time about what to do next.
import icons { Icon }
import ./mark { Mark }
import ./saving
import ./session
import ./wording

live moves_astray = if session.hint is some(:mistake(_)) {
  session.history.moves_astray()
} else {
  none
}

pub view Guide() {
  <div class="guide" class.won={session.is_won} tabindex="-1">
    <div class="message" role="status"><Message/></div>
    if not session.is_won {
      <div class="choices">
        if @moves_astray is some(count) {
          <button
            class="primary"
            on.click={
              session.go_back()
              if not session.is_won { Window.focus("hint") }
            }
          >
            <Icon name={icons.undo_2}/>
            "Go back {wording.moves(count)}"
          </button>
        }
        // One button goes through every stage, so that it keeps the focus from hint to hint.
        <button
          id="hint"
          class.primary={session.hint is not none and @moves_astray is none}
          on.click={press_hint()}
        >
          <Icon name={icons.lightbulb}/>
          {hint_label()}
        </button>
      </div>
    } else {
      <div class="choices">
        if session.town.neighbor(1) is some(next) {
          <button class="primary" on.click={session.open(next)}>"Next town"</button>
        }
        <button
          on.click={
            Window.scroll_into_view("model")
            session.play_day()
          }
        >
          "Play the day"
        </button>
      </div>
    }
  </div>
}

fn press_hint() {
  match session.hint {
    none => session.ask_for_hint()
    some(_) if not session.is_hint_explained => session.explain_hint()
    some(_) => session.follow_hint()
  }
}

fn hint_label() -> Text {
  match session.hint {
    none => "Hint"
    some(_) if not session.is_hint_explained => "Tell me more"
    some(:mistake(plot)) => "Erase {plot.name()}"
    some(:step(step)) => "Set {step.plot.name()} to {step.range.label()}"
  }
}

view Message() {
  if session.is_won {
    <h3>"The town stands again"</h3>
    <p>"Every sketch agrees, and no other heights would do."</p>
    if saving.progress.aid_of(session.town) is some(:hints(count)) {
      <p class="record">{wording.first_win(count)}</p>
    }
    if session.slip is some(slip) { <p>"{wording.blame(slip)}."</p> }
  } else if session.slip is some(slip) {
    <h3>{wording.blame(slip)}</h3>
    <p>"Your plan is sound again. Redo retraces what was undone."</p>
  } else if session.hint is some(:step(step)) {
    <h3>"Look at {step.clue.roof.name()}"</h3>
    if session.is_hint_explained {
      <p>{wording.reasoning(step, session.current.plan)}</p>
    } else {
      <p>"{wording.statement(step.clue)}."</p>
    }
  } else if session.hint is some(:mistake(_)) and not session.is_hint_explained {
    if @moves_astray is some(count) {
      <h3>"Your plan went astray {wording.moves(count)} ago"</h3>
      <p>"You can go back to just before the slip."</p>
    } else {
      <h3>"There's a mistake in your plan"</h3>
      <p>"It was made before any move that Undo can reach."</p>
    }
  } else if session.hint is some(:mistake(plot)) {
    <h3>"{plot.name()} has gone astray"</h3>
    <p>"It doesn't have {wording.floors_in(session.current.plan.at(plot))}."</p>
  } else if session.current.broken_clues().first() is some(broken) {
    <h3 class="danger">"A sketch disagrees"</h3>
    <p>"{wording.statement(broken)}, but with your heights it can't be."</p>
  } else {
    <h3>"How tall is each tower?"</h3>
    <p>
      "A roof is "
      <Mark light={:shaded}/>
      " shaded when a tower toward the sun rises above its ray, and "
      <Mark light={:sunny}/>
      " sunny otherwise. Pick a plot, read its marks, "
      "and narrow its range until one height is left."
    </p>
  }
}
