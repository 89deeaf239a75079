// Keys for a teacher who's standing away from the mouse, and the sheet that explains the page.
import widgets/dialog
import widgets/shortcuts { Command, Listener }
import ./disc { center }
import ./lens { Lens }
import ./packets { largest_size, smallest_size }
import ./state

type Action = pause | sow | wedge | shrink | swell | rewind | next_lens

const commands: List<Command<Action>> = [
  Command { id: :pause, label: "Pause or grow", keys: "p" },
  Command { id: :sow, label: "Place the next seed", keys: "n" },
  Command { id: :shrink, label: "Shrink the coming seeds", keys: "s" },
  Command { id: :swell, label: "Swell the coming seeds", keys: "l" },
  Command { id: :wedge, label: "Wedge a pebble in the lowest notch", keys: "w" },
  Command { id: :rewind, label: "Take seeds back", keys: "r" },
  Command { id: :next_lens, label: "Change the view", keys: "v" },
]

var listener = Listener()

pub fn press(event: KeyEvent) {
  // Nothing on the page takes text. A menu counts as a text field, and if the menu of packets were
  // left its letters, P would open Peas.
  chosen = @listener.press(KeyEvent { ..event, in_text_field: false }, commands) else return
  match chosen {
    :pause => state.set_pace(if state.world.pace == :pause { :grow } else { :pause })
    :sow => state.sow_one()
    :wedge => state.wedge(center)
    :shrink => state.set_seed_size(max(state.world.seed_size - 10, smallest_size))
    :swell => state.set_seed_size(min(state.world.seed_size + 10, largest_size))
    :rewind => state.set_pace(:rewind)
    :next_lens => state.set_lens(Lens.all[(Int(state.chosen_lens) + 1) % Lens.all.size])
  }
}

pub view Help() {
  var is_open = false

  <button class="link" on.click={@is_open = true}>"How it works"</button>
  if @is_open {
    <dialog.Dialog class="help" aria-label="About this page" on.close={@is_open = false}>
      <h2>"One rule, and no angle"</h2>
      <p>
        "Each seed goes as near to the center as it can without overlapping anything. That leaves "
        "it resting on two others, and those contacts join up into spirals. To count them, the page "
        "draws a ring and sees how many cross it each way."
      </p>
      <p>
        "As the head widens, one set of spirals gains a row for each row in the other set, so 21 "
        "and 13 become 21 and 34. Adding like that makes the Fibonacci numbers. A sudden change, a "
        "pebble or a different start can make others."
      </p>
      <p>
        "The turn from one seed to the next is measured afterward, as the mean of the last twenty."
      </p>
      <shortcuts.Sheet commands={commands}/>
      <footer><button on.click={@is_open = false}>"Close"</button></footer>
    </dialog.Dialog>
  }
}
