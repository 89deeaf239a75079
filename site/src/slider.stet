// The slider for the seeds' size. A browser moves it as soon as a finger lands on its track, before
// anyone can tell whether that finger has come to scroll.
import ./doubles
import ./packets { Percent, largest_size, smallest_size }
import ./state

// While it's `unsure` what a finger is doing, the size under it waits.
type Grip = free | unsure(x: F64, y: F64, size: Percent?) | ignored

// A browser has made up its mind whether to scroll by the time that a finger has gone this far.
const slack = 16.0

var grip = Grip.free

// A finger that has stopped the coasting panel isn't a tap, though it may go on to drag.
pub fn note_scroll_end() {
  if @grip is :unsure(x, y, _) { @grip = :unsure(x, y, none) }
}

pub view SizeSlider() {
  fn press(event: PointerEvent) {
    doubles.note_press(event, :slider)
    @grip = if event.touch or event.pen {
      :unsure(event.client_x, event.client_y, none)
    } else {
      :free
    }
  }

  fn slide_to(size: Percent) {
    match @grip {
      :free => state.set_seed_size(size)
      :unsure(x, y, _) => @grip = :unsure(x, y, size)
      :ignored => {}
    }
  }

  fn move(event: PointerEvent) {
    :unsure(x, y, _) = @grip else return
    (across, down) = ((event.client_x - x).abs(), (event.client_y - y).abs())
    if max(across, down) < slack { return }
    if across > down { set_free() } else { @grip = :ignored }
  }

  fn set_free() {
    if @grip is :unsure(_, _, some(size)) { state.set_seed_size(size) }
    @grip = :free
  }

  // If the input heard the moves itself, it would capture a mouse and take it from its own thumb.
  <div class="slider" on.pointermove={move(event)}>
    <small>"Shrink"</small>
    <input
      type="range"
      aria-label="Seed size"
      min={smallest_size}
      max={largest_size}
      value={state.world.seed_size}
      on.input={slide_to(value)}
      on.pointerdown={press(event)}
      on.pointerup={if doubles.is_stray { @grip = :free } else { set_free() }}
      on.pointercancel={@grip = :ignored}
      on.touchend={@grip = :free}
      on.touchcancel={@grip = :free}
    />
    <small>"Swell"</small>
  </div>
}
