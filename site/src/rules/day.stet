// Where the sun stands through the day, in each season.
import ./clue { Hour }
import ./sun { Rise, Sun, unit }

pub const dusk = 36

// A position of the sun slider, from dawn to dusk.
pub type Time = Int where 0 <= it <= dusk

// `pace` is how fast the sun goes round, and the rest are the slopes of the three sketches.
pub table Season | pace: Int | morning: Rise | noon: Rise | evening: Rise {
  winter         | 1         | 6             | 12         | 4
  spring         | 2         | 12            | 24         | 6
  summer         | 3         | 12            | 18         | 6
}

pub table time_of(hour: Hour) -> Time {
  :morning => 6
  :noon    => 18
  :evening => 30
}

// The sketch that was made at just this time, if one was.
pub fn hour_at(time: Time) -> Hour? { Hour.all.first_where(hour => time_of(hour) == time) }

pub table nearest_hour(time: Time) -> Hour {
  0..=11  => :morning
  12..=24 => :noon
  else    => :evening
}

// The sun travels round the edge of a square that's two plots wide, so that its direction is always
// a pair of whole numbers.
pub fn Season.sun_at(self, time: Time) -> Sun {
  from_noon = (time - time_of(:noon)).abs()
  to_sketch = time_of(:evening) - time_of(:noon)
  traveled = min(from_noon, to_sketch) * @pace + max(from_noon - to_sketch, 0)
  sideways = min(min(traveled, 4 * unit - traveled), unit)
  Sun {
    across: if time < time_of(:noon) { -sideways } else { sideways },
    down: (traveled - 2 * unit).clamp(-unit, unit),
    rise: @rise_at(time),
  }
}

pub fn Season.sun_of(self, hour: Hour) -> Sun { @sun_at(time_of(hour)) }

fn Season.rise_at(self, time: Time) -> Rise {
  morning = (time_of(:morning), @morning)
  noon = (time_of(:noon), @noon)
  evening = (time_of(:evening), @evening)
  if time < morning.0 { return rise_between((0, 2), morning, time) }
  if time < noon.0 { return rise_between(morning, noon, time) }
  if time < evening.0 { return rise_between(noon, evening, time) }
  rise_between(evening, (dusk, 1), time)
}

fn rise_between(from: (Int, Int), to: (Int, Int), time: Time) -> Rise {
  from.1 + (to.1 - from.1) * (time - from.0) / (to.0 - from.0)
}

// Each sketch has its light from a different direction, and at a different slope.
pub proof fn sketches_differ(season: Season, one: Hour, other: Hour) {
  spec first = season.sun_of(one)
  spec second = season.sun_of(other)
  claim one == other or (first.across, first.down) != (second.across, second.down)
  claim one == other or first.rise != second.rise
}

// The model shows a sketch's pins at one position of the slider, and has that sketch's sun there.
pub proof fn slider_matches_sketches(season: Season, hour: Hour, time: Time) {
  claim (hour_at(time) == hour) == (time == time_of(hour))
  claim if hour_at(time) == hour {
    season.sun_at(time) == season.sun_of(hour) and nearest_hour(time) == hour
  }
}

// A caption gives only a compass point, so a sketch's ray has to follow a row, column or diagonal.
pub proof fn sketches_face_compass_points(season: Season, hour: Hour) {
  spec toward = season.sun_of(hour)
  claim toward.across % unit == 0 and toward.down % unit == 0
}
