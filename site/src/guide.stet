// One message at a time about what to do next.
import icons { Icon }
import ./mark { Mark }
import ./session
import ./wording

pub view Guide() {
  <div class="guide" class.won={session.is_won} tabindex="-1">
    <div class="message" role="status"><Message/></div>
    if not session.is_won {
      // One button goes through every stage, so that it keeps the focus from hint to hint.
      <button id="hint" class.primary={session.hint is not none} on.click={press_hint()}>
        <Icon name={icons.lightbulb}/>
        {hint_label()}
      </button>
    } else {
      <div class="choices">
        if session.town.neighbor(1) is some(next) {
          <button class="primary" on.click={session.open(next)}>"Next town"</button>
        }
        <button
          on.click={
            Window.scroll_into_view("model")
            session.play_day()
          }
        >
          "Play the day"
        </button>
      </div>
    }
  </div>
}

fn press_hint() {
  match session.hint {
    none => session.ask_for_hint()
    some(_) if not session.is_hint_explained => session.explain_hint()
    some(_) => session.follow_hint()
  }
}

fn hint_label() -> Text {
  match session.hint {
    none => "Hint"
    some(_) if not session.is_hint_explained => "Tell me more"
    some(:mistake(plot)) => "Erase {plot.name()}"
    some(:step(step)) => "Set {step.plot.name()} to {step.range.label()}"
  }
}

view Message() {
  if session.is_won {
    <h3>"The town stands again"</h3>
    <p>"Every sketch agrees, and no other heights would do."</p>
  } else if session.hint is some(:step(step)) {
    <h3>"Look at {step.clue.roof.name()}"</h3>
    if session.is_hint_explained {
      <p>{wording.reasoning(step, session.current.plan)}</p>
    } else {
      <p>"{wording.statement(step.clue)}."</p>
    }
  } else if session.hint is some(:mistake(_)) and not session.is_hint_explained {
    <h3>"There's a mistake in your plan"</h3>
    <p>"At least one range has lost its true height."</p>
  } else if session.hint is some(:mistake(plot)) {
    <h3>"{plot.name()} has gone astray"</h3>
    <p>"It doesn't have {wording.floors_in(session.current.plan.at(plot))}."</p>
  } else if session.current.broken_clues().first() is some(broken) {
    <h3 class="danger">"A sketch disagrees"</h3>
    <p>"{wording.statement(broken)}, but with your heights it can't be."</p>
  } else {
    <h3>"How tall is each tower?"</h3>
    <p>
      "A roof is "
      <Mark light={:shaded}/>
      " shaded when a tower toward the sun rises above its ray, and "
      <Mark light={:sunny}/>
      " sunny otherwise. Pick a plot, read its marks, "
      "and narrow its range until one height is left."
    </p>
  }
}
