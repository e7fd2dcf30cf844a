// What each sketch says about the selected roof, in a side view and in words.
import widgets/tabs
import ./drawing { Drawing }
import ./mark { Mark }
import ./paint/profile { Profile }
import ./rules/clue { Hour }
import ./session
import ./wording

pub view Inspector() {
  live roof = session.selected
  live plan = session.current.plan
  live side_view =
    Profile(@plan, @roof, session.evidence.sun_of(session.hour), session.evidence.tallest)

  <div class="inspector">
    <tabs.Tabs
      id="hours"
      aria-label="Sketches of {@roof.name()}"
      items={Hour.all}
      selected={session.hour}
      on.select={session.show_hour(value)}
    >
      view label(hour) {
        if session.evidence.mark_on(@roof, hour) is some(it) { <Mark light={it.light}/> }
        {hour.title}
      }
    </tabs.Tabs>
    <tabs.Panel id="hours" class="panel">
      <Drawing
        id="profile"
        class="profile"
        picture={:profile(@side_view)}
        aria-label="A side view from {@roof.name()} toward the sun"
      />
      <p class="reading">
        if session.selected_mark is some(it) {
          <strong>"{wording.statement(it)}. "</strong>
          {wording.meaning(it, session.margins)}
          match it.verdict(@plan) {
            :open => {}
            :met => <span class="success">" Your plan meets this."</span>
            :broken => <span class="danger">" Your plan breaks this."</span>
          }
        } else {
          "The {session.hour.name} sketch doesn't mark {@roof.name()}."
        }
        <Behind/>
      </p>
    </tabs.Panel>
  </div>
}

// A tower is also narrowed by the marks on the roofs that it could shade.
view Behind() {
  live marks = session.evidence.marks_behind(session.selected, session.hour)

  if not @marks.is_empty() {
    <span class="behind">
      "{session.selected.name()} is on the ray to"
      for it in @marks.sorted_by(each => each.roof.name()) key it.roof {
        <button class="small" on.click={session.select(it.roof)}>
          <Mark light={it.light}/>{it.roof.name()}
        </button>
      }
    </span>
  }
}
