// Everything can be done from the keyboard.
import widgets/shortcuts { Command }
import ./hand
import ./rules/notables { Notable }
import ./session

pub type Action =
  | lift(Notable)
  | point_along(places: Int)
  | lift_pointed_out
  | carry(degrees: Int)
  | set_down
  | cancel
  | dent(is_inside: Bool)
  | pause
  | fire

const at_any_time: List<Command<Action>> = [
  Command { id: :lift(:cow), label: "Lift the cow", keys: "1" },
  Command { id: :lift(:band), label: "Lift the band", keys: "2" },
  Command { id: :lift(:piano), label: "Lift the piano", keys: "3" },
  Command { id: :lift(:strongwoman), label: "Lift the strongwoman", keys: "4" },
  Command { id: :lift(:mayor), label: "Lift the mayor", keys: "5" },
  Command { id: :dent(false), label: "Dent the near side", keys: "d" },
  Command { id: :dent(true), label: "Push the near side out", keys: "o" },
  Command { id: :fire, label: "Fire the bowl", keys: "f" },
  Command { id: :pause, label: "Pause or resume", keys: "p" },
  Command { id: :point_along(1), label: "Point at the next citizen", keys: "n" },
  Command { id: :point_along(-1), label: "Point at the one before", keys: "b" },
]

const cancel = Command { id: Action.cancel, label: "Put back, or stop pointing", keys: "escape" }

const while_pointing: List<Command<Action>> = [
  Command { id: :lift_pointed_out, label: "Lift that citizen", keys: "up" },
]

const while_holding: List<Command<Action>> = [
  Command { id: :carry(15), label: "Carry clockwise", keys: "right" },
  Command { id: :carry(-15), label: "Carry counterclockwise", keys: "left" },
  Command { id: :set_down, label: "Set down", keys: "down" },
]

pub const all = at_any_time + while_pointing + while_holding + [cancel]

var listener = shortcuts.Listener()

pub fn hear(event: KeyEvent) {
  commands = match (session.current.hand, hand.pointing) {
    (:holding(_), _) => while_holding + [cancel] + at_any_time
    (_, :at_citizen(_)) => while_pointing + [cancel] + at_any_time
    else => at_any_time
  }

  pressed = @listener.press(event, commands) else return
  match pressed {
    :lift(notable) => if not event.repeat { hand.lift_or_set_down(notable) }
    :point_along(places) => hand.point_along(places)
    :lift_pointed_out => hand.lift_pointed_out()
    :carry(degrees) => hand.carry(degrees)
    :set_down => hand.set_down()
    :cancel if session.current.hand is :holding(_) => hand.let_go()
    :cancel => hand.stop_pointing()
    :dent(is_inside) => hand.dent_near_side(is_inside)
    :fire => if not event.repeat { session.fire() }
    :pause => if not event.repeat { session.toggle_pause() }
  }
}
