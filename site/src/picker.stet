// Chooses which town to play.
import icons { Icon }
import ./rules/level { Level }
import ./saving
import ./session

pub view Picker() {
  <div class="segmented levels" role="group" aria-label="Size of town">
    for it in Level.all {
      wins = saving.progress.wins_at(it)
      unaided = saving.progress.unaided_wins_at(it)
      <button
        aria-label={describe(it, wins, unaided)}
        aria-pressed={session.town.level == it}
        data-tip="{it.side} by {it.side}, in {it.season.name}"
        on.click={session.open_level(it)}
      >
        <span class="name">
          {it.title}
          if wins > 0 { <span class="wins">"{wins}"</span> }
        </span>
        if unaided > 0 { <span class="unaided">"{unaided} unaided"</span> }
      </button>
    }
  </div>
  <div class="stepper">
    <Step offset={-1} aria-label="Previous number"><Icon name={icons.chevron_left}/></Step>
    <span class="town-number">"No. {session.town.number}"</span>
    <Step offset={1} aria-label="Next number"><Icon name={icons.chevron_right}/></Step>
  </div>
}

fn describe(level: Level, wins: Size, unaided: Size) -> Text {
  var words = "{level.title}"
  if wins > 0 { words += ", {wins} restored" }
  if unaided > 0 { words += ", {unaided} unaided" }
  words
}

view Step(offset: i8, children: view(), ...button) {
  live target = session.town.neighbor(offset)

  <button
    class="ghost icon"
    disabled={@target is none}
    on.click={session.open(@target else return)}
    ...
  >
    children()
  </button>
}
