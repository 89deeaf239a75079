// The slider for the seeds' size. It passes all that it hears to its grip, which decides.
import ./doubles
import ./grip { Grip, Signal }
import ./packets { largest_size, smallest_size }
import ./state

var grip = Grip.free

fn hear(signal: Signal) {
  (next, chosen) = @grip.after(signal)
  @grip = next
  if chosen is some(size) { state.set_seed_size(size) }
}

pub fn note_scroll_end() { hear(:panel_stopped) }

fn press(event: PointerEvent) {
  doubles.mark_press(:slider)
  is_finger = event.touch or event.pen
  hear(if is_finger { :finger_down(event.client_x, event.client_y) } else { :mouse_down })
}

// It needs both pointer and touch events. When the browser takes a finger to scroll with, it sends
// a pointercancel, and then no more pointer events. The slider may still follow that finger, and
// only a touch event says when it has gone.
pub view SizeSlider() {
  // If the input heard the moves itself, it would capture a mouse and take it from its own thumb.
  <div class="slider" on.pointermove={hear(:moved(event.client_x, event.client_y))}>
    <small>"Shrink"</small>
    <input
      type="range"
      aria-label="Seed size"
      min={smallest_size}
      max={largest_size}
      value={state.world.seed_size}
      on.input={hear(:slid_to(value))}
      on.pointerdown={press(event)}
      on.pointerup={hear(:released(doubles.is_stray))}
      on.pointercancel={hear(:taken_by_browser)}
      on.touchend={hear(:finger_gone)}
      on.touchcancel={hear(:finger_gone)}
    />
    <small>"Swell"</small>
  </div>
}
