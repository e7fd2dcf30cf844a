// The model, and the slider that moves its sun.
import ./model_view { Model }
import ./rules/clue { Hour }
import ./rules/day { dusk }
import ./rules/grid { plots }
import ./rules/plan { certain_light }
import ./rules/sun { Light }
import ./session
import ./track { Track }
import ./wording

// In pixels. The sun points with its middle, so the day begins half a thumb in from each end of the
// line. stage.css gets this as --thumb.
const thumb_width = 24.0

live sun_now = session.season.sun_at(session.time)

live lights =
  plots(session.current.side()).map(roof => certain_light(session.current.plan, roof, @sun_now))

pub view Stage() {
  var grabbed_at = session.time

  <div class="stage">
    <Model/>
    <ul class="legend" aria-label="Roofs in the model">
      <li class="sunny">"{roof_count(:sunny)} sunny"</li>
      <li class="shaded">"{roof_count(:shaded)} shaded"</li>
      if roof_count(none) > 0 { <li>"{roof_count(none)} undecided"</li> }
    </ul>
    <p class="time">{wording.time_of_day(session.time)}</p>
  </div>
  <Track
    class="sun"
    style.--thumb="{thumb_width}px"
    inset={thumb_width / 2.0}
    on.grab={
      @grabbed_at = session.time
      Window.focus("sun")
    }
    on.slide={session.move_sun((value * F64(dusk)).round().to_int_clamped(0, dusk))}
    on.cancel={session.move_sun(@grabbed_at)}
  >
    <input
      id="sun"
      type="range"
      aria-label="Sun"
      aria-valuetext={wording.time_of_day(session.time)}
      min="0"
      max={dusk}
      value={session.time}
      on.input={session.move_sun(value)}
    />
    // A notch points down at each sketch, from the time when it was made.
    for hour in Hour.all {
      <span class="notch" style.--share={F64(day.time_of(hour)) / F64(dusk)}></span>
    }
  </Track>
}

fn roof_count(light: Light?) -> Size { @lights.count(it => it == light) }
