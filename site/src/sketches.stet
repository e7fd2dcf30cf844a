// The three sketches. Each is a button that moves the sun to its hour.
import ./drawing { Drawing }
import ./paint/sketch { Sketch }
import ./rules/clue { Hour }
import ./rules/grid { Side }
import ./session
import ./wording

pub view Sketches() {
  <div class="sketches">
    for hour in Hour.all { <Card hour={hour}/> }
  </div>
}

view Card(hour: Hour) {
  live sun = session.evidence.sun_of(hour)
  live plan = session.current.plan
  live clues = session.evidence.marks_in(hour)
  live met = @clues.count(it => it.verdict(@plan) == :met)
  live broken = @clues.count(it => it.verdict(@plan) == :broken)

  <button
    id="sketch-{hour.name}"
    class="plain sketch"
    aria-pressed={session.hour == hour}
    on.click={session.show_hour(hour)}
  >
    <span class="heading">
      <strong>{hour.title}</strong>
      <span class="score" class.failing={@broken > 0} class.complete={@met == @clues.size}>
        if @broken > 0 { "{@broken} broken" } else { "{@met} of {@clues.size} met" }
      </span>
    </span>
    <span class="sheet">
      <Drawing
        picture={:sketch(Sketch {
          sun: @sun,
          clues: @clues,
          plan: @plan,
          selected: session.selected,
        })}
        aria-label={@clues.map(it => "{it.roof.name()} {it.light.name}").sorted().join(", ")}
      />
      <Labels side={@plan.side}/>
    </span>
    <span class="caption">"Sun in the {wording.direction(@sun)}"</span>
    <span class="caption">{wording.slope(@sun)}</span>
  </button>
}

// These lie over the canvas, so that the styles can leave them out where they'd be too small.
view Labels(side: Side) {
  <svg class="labels" viewBox="0 0 {sketch.size.0} {sketch.size.1}" aria-hidden="true">
    for index, (label, at) in sketch.labels(side) key index {
      <text x={at.x} y={at.y}>{label}</text>
    }
  </svg>
}
