// Tells a finger that has come to move the slider from one that has come to scroll the panel. The
// browser moves the slider as soon as a finger lands on its track, before anyone can know which.
import ./packets { Percent }

pub type Grip =
  // Each size is set at once. That's so for a mouse, the keys, and a finger that's dragging.
  | free
  // A finger landed at x and y, and hasn't gone far. The size under it waits.
  | unsure(x: F64, y: F64, size: Percent?)
  // The finger is scrolling, so any size that it passes over is dropped.
  | scrolling

// A pen counts as a finger.
pub type Signal =
  | mouse_down
  | finger_down(x: F64, y: F64)
  | moved(x: F64, y: F64)
  | slid_to(Percent)
  // A stray press is the rest of a double tap that began on something else.
  | released(is_stray: Bool)
  | taken_by_browser
  | finger_gone
  | panel_stopped

// A browser has made up its mind whether to scroll by the time that a finger has gone this far.
const slack = 16.0

// Returns the next grip, and the size to set now, if there is one.
pub fn Grip.after(self, signal: Signal) -> (Grip, Percent?) {
  match (self, signal) {
    (_, :finger_down(x, y)) => (:unsure(x, y, none), none)
    (:free, :slid_to(size)) => (:free, size)
    (:unsure(x, y, _), :slid_to(size)) => (:unsure(x, y, size), none)
    (:unsure(x, y, size), :moved(to_x, to_y)) => {
      (across, down) = ((to_x - x).abs(), (to_y - y).abs())
      if max(across, down) < slack { return (self, none) }
      if across > down { (:free, size) } else { (:scrolling, none) }
    }
    (:unsure(_, _, size), :released(false)) => (:free, size)

    // A finger that has stopped the coasting panel isn't a tap, though it may go on to drag.
    (:unsure(x, y, _), :panel_stopped) => (:unsure(x, y, none), none)
    (_, :taken_by_browser) => (:scrolling, none)
    (_, :mouse_down | :released(_) | :finger_gone) => (:free, none)
    (_, :slid_to(_) | :moved(_, _) | :panel_stopped) => (self, none)
  }
}
