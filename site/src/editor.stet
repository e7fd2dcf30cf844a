// The controls that set the selected tower's height, or narrow its range.
import widgets/range_slider
import ./rules/grid { Plot }
import ./rules/plan { Range, exactly }
import ./session
import ./track { Track }
import ./wording { floors_in }

pub view Editor() {
  live plot = session.selected
  live range = session.current.plan.at(@plot)

  <div class="editor">
    if session.evidence.is_given(@plot) {
      <h3>"{@plot.name()} has {floors_in(@range)}"</h3>
      <p class="muted">"The sketches can't pin this height down, so it's given."</p>
    } else {
      <Controls key={@plot} plot={@plot} range={@range}/>
    }
  </div>
}

view Controls(plot: Plot, range: Range) {
  // The thumbs run ahead of the plan while they're dragged, so that a drag is one change.
  var thumbs = range_slider.Range { low: range.low, high: range.high }
  var holds_lower = false
  live shown = Range { low: @thumbs.low, high: @thumbs.high }
  live tallest = session.evidence.tallest

  task follow_plan {
    restart on range

    show_plan()
  }

  fn show_plan() {
    @thumbs = range_slider.Range { low: range.low, high: range.high }
  }

  fn floors_at(share: F64) -> F64 { 1.0 + share * F64(@tallest - 1) }

  fn grab(share: F64) {
    @holds_lower = floors_at(share) < F64(@thumbs.low + @thumbs.high) / 2.0
    Window.focus_match(".thumbs input", if @holds_lower { 0 } else { 1 })
  }

  fn slide(share: F64) {
    floors = floors_at(share).round()
    if @holds_lower {
      @thumbs.low = floors.to_int_clamped(1, @thumbs.high)
    } else {
      @thumbs.high = floors.to_int_clamped(@thumbs.low, @tallest)
    }
  }

  <div class="row">
    <h3>"{plot.name()} has {floors_in(@shown)}"</h3>
    // A screen reader announces a status only if it was there before its words.
    <span class="wait" role="status">
      if session.awaited is some(bound) {
        <span class="badge">"{plot.name()}: {wording.bound_words(bound)}…"</span>
      }
    </span>
    <button
      class="ghost small end"
      disabled={range == session.evidence.starting_range(plot)}
      on.click={session.reopen(plot)}
    >
      "Erase"
    </button>
  </div>
  <div class="scale" style.--count={@tallest}>
    for height in 1..=@tallest {
      <button
        class="plain floor"
        class.possible={@shown.has(height)}
        aria-label="Exactly {height}"
        aria-pressed={@shown == exactly(height)}
        on.click={session.set_range(plot, exactly(height))}
      >
        "{height}"
      </button>
    }
    <Track
      class="thumbs"
      inset={16.0}
      on.grab={grab(value)}
      on.slide={slide(value)}
      on.drop={session.set_range(plot, @shown)}
      on.cancel={show_plan()}
    >
      <range_slider.Slider
        aria-label="Range of heights"
        low_label="At least"
        high_label="At most"
        min={1}
        max={@tallest}
        value={edit @thumbs}
        on.change={session.set_range(plot, @shown)}
      />
    </Track>
  </div>
}
