// The controls that set the selected tower's height, or narrow its range.
import widgets/range_slider
import ./rules/grid { Plot }
import ./rules/plan { Range, exactly }
import ./session
import ./track { Track }
import ./wording { floors_in }

// In pixels. A thumb points with its inner edge, so the heights begin a whole thumb in from each
// end of the line. editor.css and the range slider both get this as --thumb-width.
const thumb_width = 16.0

// The range slider has a type of its own for a range.
fn thumbs_at(range: Range) -> range_slider.Range {
  range_slider.Range { low: range.low, high: range.high }
}

fn range_between(thumbs: range_slider.Range) -> Range {
  Range { low: thumbs.low, high: thumbs.high }
}

pub view Editor() {
  live plot = session.selected
  live range = session.current.plan.at(@plot)

  <div class="editor">
    if session.evidence.is_given(@plot) {
      <h3>"{@plot.name()} has {floors_in(@range)}"</h3>
      <p class="muted">"The sketches can't pin this height down, so it's given."</p>
    } else {
      <Controls key={@plot} plot={@plot} range={@range}/>
    }
  </div>
}

view Controls(plot: Plot, range: Range) {
  // The thumbs run ahead of the plan while they're dragged, so that a drag is one change.
  var thumbs = thumbs_at(range)
  var holds_lower = false
  live tallest = session.evidence.tallest

  task follow_plan {
    restart on range

    show_plan()
  }

  fn show_plan() { @thumbs = thumbs_at(range) }

  fn change_plan() { session.set_range(plot, range_between(@thumbs)) }

  fn floors_at(share: F64) -> F64 { 1.0 + share * F64(@tallest - 1) }

  fn grab(share: F64) {
    @holds_lower = floors_at(share) < F64(@thumbs.low + @thumbs.high) / 2.0
    Window.focus_match(".thumbs input", if @holds_lower { 0 } else { 1 })
  }

  fn slide(share: F64) {
    floors = floors_at(share).round()
    if @holds_lower {
      @thumbs.low = floors.to_int_clamped(1, @thumbs.high)
    } else {
      @thumbs.high = floors.to_int_clamped(@thumbs.low, @tallest)
    }
  }

  <div class="row">
    <h3>"{plot.name()} has {floors_in(range_between(@thumbs))}"</h3>
    // A screen reader announces a status only if it was there before its words.
    <span class="wait" role="status">
      if session.awaited is some(bound) {
        <span class="badge">"{plot.name()}: {wording.bound_words(bound)}…"</span>
      }
    </span>
    <button
      class="ghost small end"
      disabled={range == session.evidence.starting_range(plot)}
      on.click={session.reopen(plot)}
    >
      "Erase"
    </button>
  </div>
  <div class="scale" style.--count={@tallest}>
    for height in 1..=@tallest {
      <button
        class="plain floor"
        class.possible={@thumbs.low <= height <= @thumbs.high}
        aria-label="Exactly {height}"
        aria-pressed={@thumbs == thumbs_at(exactly(height))}
        on.click={session.set_range(plot, exactly(height))}
      >
        "{height}"
      </button>
    }
    <Track
      class="thumbs"
      style.--thumb-width="{thumb_width}px"
      inset={thumb_width}
      on.grab={grab(value)}
      on.slide={slide(value)}
      on.drop={change_plan()}
      on.cancel={show_plan()}
    >
      <range_slider.Slider
        aria-label="Range of heights"
        low_label="At least"
        high_label="At most"
        min={1}
        max={@tallest}
        value={edit @thumbs}
        on.change={change_plan()}
      />
    </Track>
  </div>
}
