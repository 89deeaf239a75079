// The sheet that explains the page, and lists the keys.
import widgets/dialog
import widgets/shortcuts
import ./doubles
import ./keys { commands }

pub view Help() {
  var is_open = false

  <button class="link" on.click={@is_open = true}>"How it works"</button>
  if @is_open {
    // A Dialog keeps its presses from the page around it.
    <dialog.Dialog
      class="help"
      aria-label="About this page"
      on.close={@is_open = false}
      on.pointerdown={doubles.note_press(event)}
    >
      // With the focus on its button, a sheet that's taller than the window would open at its end.
      <h2 tabindex="-1" autofocus>"One rule, and no angle"</h2>
      <p>
        "Each seed goes as near to the center as it can without overlapping anything. That leaves "
        "it resting on two others, and those contacts join up into spirals. To count them, the page "
        "draws a ring and sees how many cross it each way."
      </p>
      <p>
        "As the head widens, one set of spirals gains a row for each row in the other set, so 21 "
        "and 13 become 21 and 34. Adding like that makes the Fibonacci numbers. A sudden change, a "
        "pebble or a different start can make others."
      </p>
      <p>
        "The turn from one seed to the next is measured afterward, as the mean of the last twenty."
      </p>
      <p>
        "Go back to any seed, and going forward replays what you did. Change something on the way, "
        "and that begins a new ending, which the list and the graph compare with the old one."
      </p>
      <p>
        "Lifting out the newest pebble begins a new ending too, in which the seeds that came after "
        "it settle again as if it had never been there."
      </p>
      <shortcuts.Sheet commands={commands}/>
      <footer><button on.click={@is_open = false}>"Close"</button></footer>
    </dialog.Dialog>
  }
}
