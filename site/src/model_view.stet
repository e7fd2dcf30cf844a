// The model as something to handle. It grows with the plan, turns when it's dragged, and selects
// the tower that's tapped.
import extra/gestures
import ./drawing { Drawing }
import ./paint/camera { Angle }
import ./paint/pen { point }
import ./paint/pose { Pose }
import ./paint/scene { Scene }
import ./session

// A key moves the model as a drag of so many pixels would.
pub table Nudge | across: F64 | down: F64 {
  left          | -34.0       | 0.0
  right         | 34.0        | 0.0
  back          | 0.0         | -34.0
  forward       | 0.0         | 34.0
}

var angle = Angle {}
var angle_at_press = Angle {}
var pointers = gestures.Pointers.new()
var now = Pose.empty(session.current.side())

live goal = Pose.at_rest(session.current.plan, session.time)
live shown = Scene(session.current, session.selected, @now, @angle)

task clear_ground {
  restart on session.town

  @now = Pose.empty(session.current.side())
}

task glide {
  run while @now != @goal

  var last_frame = await Window.next_frame()
  loop {
    frame = await Window.next_frame()
    is_instant = Window.matches_media("(prefers-reduced-motion: reduce)")
    @now = if is_instant { @goal } else { @now.nearer(@goal, (frame - last_frame) / 1000.0) }
    last_frame = frame
  }
}

pub fn nudge(way: Nudge) { @angle.follow(way.across, way.down) }

pub view Model() {
  <Drawing
    id="model"
    picture={:model(@shown)}
    aria-label="A model of the town, built from your plan"
    on.pointerdown={
      if @pointers.count() == 0 { @angle_at_press = @angle }
      @pointers.press(event)
    }
    on.pointermove={
      if @pointers.move(event) is some(motion) { @angle.follow(motion.dx, motion.dy) }
    }
    on.pointerup={if @pointers.lift(event) { select_under(event) }}
    on.pointercancel={
      // A finger moves a little before the browser takes it for a scroll.
      @angle = @angle_at_press
      @pointers.cancel(event)
    }
  />
  if @angle == (Angle {}) {
    <span class="corner">"Drag to turn"</span>
  } else {
    <button class="plain corner" on.click={@angle = Angle {}}>"Reset the view"</button>
  }
}

fn select_under(event: PointerEvent) {
  spot = point(event.x, event.y).scaled(camera.size.0 / event.width)
  if @shown.tower_under(spot) is some(plot) { session.select(plot) }
}
