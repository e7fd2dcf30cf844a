// The keyboard's shortcuts.
import widgets/shortcuts { Command, Keys }
import ./board
import ./model_view { Nudge }
import ./rules/clue { Hour }
import ./rules/grid { Height }
import ./rules/plan { Range, exactly }
import ./session

pub type Order =
  | exactly(Height)
  | at_least(Height)
  | at_most(Height)
  | erase
  | show(Hour)
  | nudge(Nudge)
  | undo
  | redo

var listener = shortcuts.Listener()

live commands = general_commands()
  + List.filled_by(session.evidence.tallest, index => height_commands(index + 1)).flat_map(it => it)

fn command(id: Order, label: Str, keys: Keys) -> Command<Order> { Command { id, label, keys } }

pub fn height_commands(height: Height) -> List<Command<Order>> {
  [
    command(:exactly(height), "Exactly {height} floors", "{height}"),
    command(:at_least(height), "At least {height} floors", "> {height}"),
    command(:at_most(height), "At most {height} floors", "< {height}"),
  ]
}

pub fn general_commands() -> List<Command<Order>> {
  [
    command(:erase, "Erase", "backspace"),
    command(:show(:morning), "Morning", "m"),
    command(:show(:noon), "Noon", "n"),
    command(:show(:evening), "Evening", "e"),
    command(:nudge(:left), "Turn the model left", "a"),
    command(:nudge(:right), "Turn the model right", "d"),
    command(:nudge(:back), "Tilt the model back", "w"),
    command(:nudge(:forward), "Tilt the model forward", "s"),
    command(:undo, "Undo", "mod+z"),
    command(:redo, "Redo", "mod+shift+z"),
  ]
}

pub fn press(event: KeyEvent) {
  // The arrows belong to whichever control has the focus, and to the plan if none has.
  if event.target_is_self { board.move_selection(event) }
  if @listener.press(event, @commands) is some(order) { carry_out(order) }
}

fn carry_out(order: Order) {
  plot = session.selected
  range = session.current.plan.at(plot)
  match order {
    :exactly(height) => session.set_range(plot, exactly(height))
    :at_least(low) => session.set_range(plot, Range { low, high: max(low, range.high) })
    :at_most(high) => session.set_range(plot, Range { low: min(high, range.low), high })
    :erase => session.reopen(plot)
    :show(hour) => session.show_hour(hour)
    :nudge(way) => model_view.nudge(way)
    :undo => session.step_back()
    :redo => session.step_forward()
  }
}
