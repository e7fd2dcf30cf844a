// The model, and the slider that moves its sun.
import ./drawing { Drawing }
import ./paint/scene { Scene }
import ./rules/clue { Hour }
import ./rules/day { dusk }
import ./rules/sun { Light }
import ./session
import ./wording

live shown = Scene(session.current, session.town.level.season, session.time, session.selected)

pub view Stage() {
  <div class="stage">
    <Drawing
      id="model"
      picture={:model(@shown)}
      aria-label="A model of the town, built from your plan"
    />
    <ul class="legend" aria-label="Roofs in the model">
      <li class="sunny">"{roof_count(:sunny)} sunny"</li>
      <li class="shaded">"{roof_count(:shaded)} shaded"</li>
      if roof_count(none) > 0 { <li>"{roof_count(none)} undecided"</li> }
    </ul>
    <p class="time">{wording.time_of_day(session.time)}</p>
  </div>
  <div class="track">
    <input
      type="range"
      aria-label="Sun"
      aria-valuetext={wording.time_of_day(session.time)}
      min="0"
      max={dusk}
      value={session.time}
      on.input={session.move_sun(value)}
    />
    // A notch points down at each sketch, from the time when it was made.
    for hour in Hour.all {
      <span class="notch" style.--share={F64(day.time_of(hour)) / F64(dusk)}></span>
    }
  </div>
}

fn roof_count(light: Light?) -> Size { @shown.towers.count(tower => tower.light == light) }
