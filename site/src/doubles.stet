// A button or a dialog may go away at the first half of a double click, and the rest then falls on
// whatever was behind it. Stet keeps that from other buttons, but not from the picture or the
// slider.
//
// Those two say that a press is theirs, by `mark_press`, and it then bubbles up to the page like
// any other. The page gives each to `note_press`. When the press ends, they ask if it `is_stray`.

pub type Target = picture | slider | other

// `began_on` is the target of the first press, if this is one of several in a row.
data Press { target: Target, began_on: Target, x: F64, y: F64, time: F64 }

// This is from one press to the next, and is enough for a slow double tap.
const longest_gap_ms = 750.0

const mouse_slack = 8.0
const finger_slack = 40.0

var marked: Target? = none
var latest: Press? = none
var earlier: Press? = none

// Whether the latest press is the rest of a double click or tap that began on something else.
pub live is_stray = @latest?.began_on != @latest?.target

pub fn mark_press(target: Target) { @marked = target }

// This is for the outermost element that a press reaches, which is the page or the help's dialog.
pub fn note_press(event: PointerEvent) {
  target = @marked.take() else :other
  @earlier = @latest
  began_on = if @earlier is some(last) and last.is_repeated_by(event) {
    last.began_on
  } else {
    target
  }

  @latest = Press { target, began_on, x: event.client_x, y: event.client_y, time: event.time_stamp }
}

fn Press.is_repeated_by(self, event: PointerEvent) -> Bool {
  slack = if event.touch or event.pen { finger_slack } else { mouse_slack }
  event.time_stamp - @time <= longest_gap_ms
    and (event.client_x - @x).hypot(event.client_y - @y) <= slack
}

// A mouse's double click can be set to be slower still, and only its mousedown tells of that.
pub fn note_mouse_down(event: PointerEvent) {
  if event.click_count > 1 and @earlier is some(last) and @latest is some(press) {
    @latest = Press { ..press, began_on: last.began_on }
  }

  // The slider would jump to the mouse.
  if @is_stray { event.prevent_default() }
}
