// Keys for a teacher who's standing away from the mouse.
import widgets/shortcuts { Command, Listener }
import ./disc { center }
import ./lens { Lens }
import ./packets { largest_size, smallest_size }
import ./pointing
import ./state

pub type Action =
  | pause
  | sow
  | back
  | wedge
  | lift
  | shrink
  | swell
  | rewind
  | new_ending
  | next_lens
  | point(across: F64, down: F64)
  | wedge_at_pointer
  | stop_pointing

pub const commands: List<Command<Action>> = [
  Command { id: :pause, label: "Pause or grow", keys: "p" },
  Command { id: :sow, label: "Place the next seed", keys: "n" },
  Command { id: :back, label: "Go one seed back", keys: "b" },
  Command { id: :shrink, label: "Shrink the coming seeds", keys: "s" },
  Command { id: :swell, label: "Swell the coming seeds", keys: "l" },
  Command { id: :wedge, label: "Wedge a pebble in the lowest notch", keys: "w" },
  Command { id: :lift, label: "Lift out a pebble", keys: "u" },
  Command { id: :rewind, label: "Take seeds back", keys: "r" },
  Command { id: :new_ending, label: "Begin a new ending", keys: "e" },
  Command { id: :next_lens, label: "Change the view", keys: "v" },
  Command { id: :point(-1.0, 0.0), label: "Point left", keys: "shift+left" },
  Command { id: :point(1.0, 0.0), label: "Point right", keys: "shift+right" },
  Command { id: :point(0.0, -1.0), label: "Point up", keys: "shift+up" },
  Command { id: :point(0.0, 1.0), label: "Point down", keys: "shift+down" },
  Command { id: :wedge_at_pointer, label: "Wedge a pebble where you point", keys: "shift+w" },
  Command { id: :stop_pointing, label: "Stop pointing", keys: "escape" },
]

var listener = Listener()

pub fn press(event: KeyEvent) {
  // Nothing on the page takes letters, so the keys work in the box for a seed's number too. A menu
  // counts as a text field, and if the menu of packets were left its letters, P would open Peas.
  chosen = @listener.press(KeyEvent { ..event, in_text_field: false }, commands) else return
  match chosen {
    :pause => state.set_pace(if state.world.pace == :pause { :grow } else { :pause })
    :sow => state.sow_one()
    :back => state.go_back_one()
    :wedge => state.wedge(center)
    :lift => state.lift_pebble()
    :shrink => state.set_seed_size(max(state.world.seed_size - 10, smallest_size))
    :swell => state.set_seed_size(min(state.world.seed_size + 10, largest_size))
    :rewind => state.set_pace(:rewind)
    :new_ending => state.begin_ending()
    :next_lens => state.set_lens(Lens.all[(Int(state.chosen_lens) + 1) % Lens.all.size])
    :point(across, down) => pointing.nudge(across, down)
    :wedge_at_pointer => _ = pointing.wedge_offered_pebble()
    :stop_pointing => pointing.clear()
  }
}
