// Chooses which town to play.
import icons { Icon }
import ./rules/level { Level }
import ./saving
import ./session

pub view Picker() {
  <div class="segmented levels" role="group" aria-label="Size of town">
    for it in Level.all {
      wins = saving.progress.wins_at(it)
      <button
        aria-label={if wins > 0 { "{it.title}, {wins} restored" } else { it.title }}
        aria-pressed={session.town.level == it}
        data-tip="{it.side} by {it.side}, in {it.season.name}"
        on.click={session.open_level(it)}
      >
        {it.title}
        if wins > 0 { <span class="wins">"{wins}"</span> }
      </button>
    }
  </div>
  <div class="stepper">
    <Step offset={-1} aria-label="Previous number"><Icon name={icons.chevron_left}/></Step>
    <span class="town-number">"No. {session.town.number}"</span>
    <Step offset={1} aria-label="Next number"><Icon name={icons.chevron_right}/></Step>
  </div>
}

view Step(offset: i8, children: view(), ...button) {
  live target = session.town.neighbor(offset)

  <button
    class="ghost icon"
    disabled={@target is none}
    on.click={session.open(@target else return)}
    ...
  >
    children()
  </button>
}
