// The plan of the town, with a button for each plot.
import ./mark { Mark }
import ./rules/clue { Clue, Hour }
import ./rules/grid { Plot, column_name, plot_at }
import ./session
import ./wording

pub view Board() {
  live side = session.current.side()

  <div
    class="board"
    class.city={session.town.level == :city}
    role="group"
    aria-label="Town plan"
    style.--side={@side}
    on.keydown={move_selection(event)}
  >
    <span></span>
    for column in 0..@side {
      <span class="axis" aria-hidden="true">{column_name(column)}</span>
    }
    for row in 0..@side {
      <span class="axis" aria-hidden="true">"{row + 1}"</span>
      for column in 0..@side { <Cell plot={Plot { column, row }}/> }
    }
  </div>
}

pub fn move_selection(event: KeyEvent) {
  if event.alt or event.ctrl or event.meta { return }
  (across, down) = match event.key {
    "ArrowLeft" => (-1, 0)
    "ArrowRight" => (1, 0)
    "ArrowUp" => (0, -1)
    "ArrowDown" => (0, 1)
    else => return
  }

  event.prevent_default()
  session.end_wait()
  from = session.selected
  next = plot_at(from.column + across, from.row + down, session.current.side()) else return
  session.select(next)
  Window.focus("plot-{next.column}-{next.row}")
}

view Cell(plot: Plot) {
  live range = session.current.plan.at(plot)
  live is_given = session.evidence.is_given(plot)
  live is_selected = session.selected == plot
  live marks = Hour.all.filter_map(hour => session.evidence.mark_on(plot, hour))
  live margin = session.margins.first_where(it => it.tower == plot)

  <button
    id="plot-{plot.column}-{plot.row}"
    class="plain cell"
    class.given={@is_given}
    class.settled={@range.is_settled()}
    class.untouched={not @is_given and @range == session.evidence.starting_range(plot)}
    class.crossed={session.ray.any(it => it.plot == plot)}
    aria-label={describe(plot, @marks)}
    aria-pressed={@is_selected}
    tabindex={if @is_selected { 0 } else { -1 }}
    on.click={session.select(plot)}
  >
    <span class="height">{@range.label()}</span>
    if @margin is some(margin) and session.selected_mark is some(reason) {
      <span class="margin margin-{reason.light.name}">{wording.margin(reason.light, margin)}</span>
    }
    // Each mark sits on the side of the roof that faces its sun.
    for it in @marks key it.hour {
      verdict = it.verdict(session.current.plan)
      <Mark
        light={it.light}
        verdict={verdict}
        class="pin"
        class.ticked={verdict == :met}
        class.current={it.hour == session.hour}
        style.--across={it.sun.across}
        style.--down={it.sun.down}
      />
    }
  </button>
}

fn describe(plot: Plot, marks: [Clue]) -> Text {
  var words = "{plot.name()}: {session.current.plan.at(plot).label()}"
  if session.evidence.is_given(plot) { words += ", given" }
  for it in marks {
    words += ", {it.hour.name} {it.light.name}"
    if it.verdict(session.current.plan) == :met { words += " (met)" }
  }

  words
}
