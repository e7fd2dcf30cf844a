import widgets/dialog
import widgets/shortcuts
import ./drawing { Drawing }
import ./keys
import ./mark { Mark }
import ./paint/profile { Profile }
import ./rules/day { Season }
import ./rules/grid { Height, Plot }
import ./rules/plan { Plan, exactly }

pub view Help(on.close) {
  <dialog.Dialog class="help" aria-label="How to play" on.close={on.close()}>
    <h2 tabindex="-1" autofocus>"How to play"</h2>
    <p>
      "The townspeople tell time by shadows, and three of their sketches are all that remain of "
      "the town plan. Work out how many floors each tower had. There is one answer, and you "
      "never need to guess."
    </p>
    <div class="examples">
      <Example far_height={4}>
        <Mark light={:shaded}/>
        " A1 rises above the ray, so C1 is shaded."
      </Example>
      <Example far_height={3}>
        <Mark light={:sunny}/>
        " Towers that only touch the ray leave C1 sunny."
      </Example>
    </div>
    <ul>
      <li>
        <strong>"The sketches"</strong>
        " each have their own sun. Its ray climbs so many floors for each plot that it crosses, "
        "straight or diagonally. South is at the top, and a blank roof may be sunny or shaded."
      </li>
      <li>
        <strong>"The plan"</strong>
        " repeats each mark on the side that faces its sun. Brown plots are given. Press a number "
        "to settle a height, or drag the thumbs to narrow its range. A mark gets a tick once your "
        "plan meets it, and turns red if your plan breaks it."
      </li>
      <li>
        <strong>"The tags"</strong>
        " appear when you pick a marked roof, and compare the towers toward the sun with it. "
        "“≥+1” means at least 1 floor taller than that roof, and “≤+0” means no taller. A sunny "
        "roof needs all of its tags to hold, and a shaded roof needs only one."
      </li>
      <li>
        <strong>"The model"</strong>
        " builds each tower as high as you're sure of. Slide the sun to a sketch, and pins show "
        "its marks. A roof stays gray while your ranges leave its light undecided."
      </li>
      <li>
        <strong>"A size's button"</strong>
        " takes you back to your place, which is the town of that size that you moved in last. Just "
        "looking at another town, or asking for a hint there, doesn't change it."
      </li>
      <li>
        <strong>"Undo and Redo"</strong>
        " stay with their town, even after a reload, in the 20 towns that you moved in last. “Start "
        "over” is one move. They're emptied if another tab changes the plan."
      </li>
      <li>
        <strong>"Hint"</strong>
        " shows which mark to look at, and “Tell me more” gives the step and its reason. If a range "
        "has lost its true height, it says how many moves ago your plan went astray. “Go back” "
        "undoes them and names the slip, and “Tell me more” points out a plot to erase."
      </li>
      <li>
        <strong>"A win is unaided"</strong>
        " if you never pressed Hint in that town before it. Each press counts, even if you undo or "
        "start over, but its later stages are free, and so are Undo, ticks and red marks. The first "
        "win fixes a town's record, and each size's button counts its unaided wins. A town that you "
        "began before hints were counted has no record."
      </li>
    </ul>
    <details>
      <summary>"Keys"</summary>
      <p>
        "The arrow keys move around the plan. Any height works in place of 3, and > and < wait "
        "for it as long as you like."
      </p>
      <shortcuts.Sheet commands={keys.examples()}/>
    </details>
    <footer><button class="primary" on.click={on.close()}>"Back to the square"</button></footer>
  </dialog.Dialog>
}

view Example(far_height: Height, children: view()) {
  <figure>
    <Drawing
      class="example"
      picture={:profile(example(far_height))}
      aria-label="Towers of {far_height}, 2 and 1 floors, and a ray that climbs a floor per plot"
    />
    <figcaption>children()</figcaption>
  </figure>
}

fn example(far_height: Height) -> Profile {
  var row = Plan.new(3, exactly(1))
  row.set(Plot { column: 0, row: 0 }, exactly(far_height))
  row.set(Plot { column: 1, row: 0 }, exactly(2))
  Profile(row, Plot { column: 2, row: 0 }, Season.spring.sun_of(:morning), 4)
}
