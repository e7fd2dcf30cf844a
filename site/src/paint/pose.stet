// The model's moving parts, which glide toward the plan and the slider.
import ../rules/day { Time, dusk }
import ../rules/grid { Grid, Side, plots }
import ../rules/plan { Plan }
import ./color { between }

pub data Extent { low: F64 = 0.0, high: F64 = 0.0 }
pub data Pose { time: F64, extents: Grid<Extent> }

// Bare ground at dawn.
pub fn Pose.empty(side: Side) -> Pose { Pose { time: 0.0, extents: Grid.new(side, Extent {}) } }

pub fn Pose.at_rest(plan: Plan, time: Time) -> Pose {
  var extents = Grid.new(plan.side, Extent {})
  for plot in plots(plan.side) {
    extents.set(plot, Extent { low: F64(plan.at(plot).low), high: F64(plan.at(plot).high) })
  }

  Pose { time: F64(time), extents }
}

pub fn Pose.whole_time(self) -> Time { @time.round().to_int_clamped(0, dusk) }

pub fn Pose.nearer(self, goal: Pose, seconds: F64) -> Pose {
  var extents = goal.extents
  for plot in plots(extents.side) {
    (from, to) = (@extents.at(plot), goal.extents.at(plot))
    extents.set(plot, Extent {
      low: glide(from.low, to.low, seconds),
      high: glide(from.high, to.high, seconds),
    })
  }

  Pose { time: glide(@time, goal.time, seconds), extents }
}

// It ends exactly on `to`, so that the painting can stop.
fn glide(from: F64, to: F64, seconds: F64) -> F64 {
  next = between(from, to, 1.0 - (-8.0 * seconds).exp())
  if next.is_near(to, 0.02) { to } else { next }
}
