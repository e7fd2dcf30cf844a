// The keyboard's shortcuts.
import widgets/shortcuts { Command, Keys }
import ./board
import ./model_view { Nudge }
import ./rules/clue { Hour }
import ./rules/grid { Height }
import ./rules/plan { Bound, exactly }
import ./session

pub type Order = digit(Int) | sign(Bound) | cancel | erase | show(Hour) | nudge(Nudge) | undo | redo

var listener = shortcuts.Listener()

// Each is one key, since the listener forgets a sequence such as "> 3" if the player pauses in it.
live commands = general_commands()
  + List.filled_by(10, digit => command(:digit(digit), "{digit} floors", "{digit}"))
  + [command(:sign(:at_least), "At least", ">"), command(:sign(:at_most), "At most", "<")]
  + if session.awaited is none { [] } else { [cancel_command()] }

fn command(id: Order, label: Str, keys: Keys) -> Command<Order> { Command { id, label, keys } }

// The commands as the help lists them, with one digit to stand for all.
pub fn examples() -> List<Command<Order>> {
  [
    command(:digit(3), "Exactly 3 floors", "3"),
    command(:sign(:at_least), "At least 3 floors", "> 3"),
    command(:sign(:at_most), "At most 3 floors", "< 3"),
    cancel_command(),
  ] + general_commands()
}

fn cancel_command() -> Command<Order> { command(:cancel, "Cancel > or <", "escape") }

fn general_commands() -> List<Command<Order>> {
  [
    command(:erase, "Erase", "backspace"),
    command(:show(:morning), "Morning", "m"),
    command(:show(:noon), "Noon", "n"),
    command(:show(:evening), "Evening", "e"),
    command(:nudge(:left), "Turn the model left", "a"),
    command(:nudge(:right), "Turn the model right", "d"),
    command(:nudge(:back), "Tilt the model back", "w"),
    command(:nudge(:forward), "Tilt the model forward", "s"),
    command(:undo, "Undo", "mod+z"),
    command(:redo, "Redo", "mod+shift+z"),
  ]
}

pub fn press(event: KeyEvent) {
  // The arrows belong to whichever control has the focus, and to the plan if none has.
  if event.target_is_self { board.move_selection(event) }
  if @listener.press(event, @commands) is some(order) { carry_out(order) }
}

fn carry_out(order: Order) {
  awaited = session.awaited
  session.end_wait()
  match order {
    :digit(digit) => if 1 <= digit <= session.evidence.tallest { enter(digit, awaited) }
    :sign(bound) => session.wait_for_digit(bound)
    :cancel => {}
    :erase => session.reopen(session.selected)
    :show(hour) => session.show_hour(hour)
    :nudge(way) => model_view.nudge(way)
    :undo => session.step_back()
    :redo => session.step_forward()
  }
}

fn enter(height: Height, bound: Bound?) {
  plot = session.selected
  range = session.current.plan.at(plot)
  session.set_range(plot, bound.map(it => range.bounded(it, height)) else exactly(height))
}
