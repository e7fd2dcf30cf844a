// One message at a time about what to do next.
import icons { Icon }
import ./mark { Mark }
import ./rules/game { Hint }
import ./session
import ./wording

pub view Guide() {
  <div class="guide" class.won={session.is_won} tabindex="-1">
    <div class="message" role="status"><Message/></div>
    if not session.is_won {
      // One button does both jobs, so that it keeps the focus from hint to hint.
      <button
        class.primary={session.hint is not none}
        on.click={if session.hint is none { session.ask_for_hint() } else { session.follow_hint() }}
      >
        <Icon name={icons.lightbulb}/>
        {button_label(session.hint)}
      </button>
    } else {
      <div class="choices">
        if session.town.neighbor(1) is some(next) {
          <button class="primary" on.click={session.open(next)}>"Next town"</button>
        }
        <button
          on.click={
            Window.scroll_into_view("model")
            session.play_day()
          }
        >
          "Play the day"
        </button>
      </div>
    }
  </div>
}

fn button_label(hint: Hint?) -> Text {
  match hint {
    none => "Hint"
    some(:mistake(plot)) => "Erase {plot.name()}"
    some(:step(step)) => "Set {step.plot.name()} to {step.range.label()}"
  }
}

view Message() {
  if session.is_won {
    <h3>"The town stands again"</h3>
    <p>"Every sketch agrees, and no other heights would do."</p>
  } else if session.hint is some(:step(step)) {
    <h3>"Look at {step.clue.roof.name()}"</h3>
    <p>{wording.reasoning(step, session.current.plan)}</p>
  } else if session.hint is some(:mistake(plot)) {
    <h3>"{plot.name()} has gone astray"</h3>
    <p>"It doesn't have {wording.floors_in(session.current.plan.at(plot))}."</p>
  } else if session.current.broken_clues().first() is some(broken) {
    <h3 class="danger">"A sketch disagrees"</h3>
    <p>"{wording.statement(broken)}, but with your heights it can't be."</p>
  } else {
    <h3>"How tall is each tower?"</h3>
    <p>
      "A roof is "
      <Mark light={:shaded}/>
      " shaded when a tower toward the sun rises above its ray, and "
      <Mark light={:sunny}/>
      " sunny otherwise. Pick a plot, read its marks, "
      "and narrow its range until one height is left."
    </p>
  }
}
