// Marking can't be undone, and puts another entry's button, or a wider command, under the pointer.
// The page's own guard misses that, since the list only changes once the server has answered.

// When a button was pressed, and where it was in the window.
data Press { time_stamp: F64, left: F64, top: F64, width: F64, height: F64 }

const max_gap_ms = 500.0

var last: Press? = none

// Returns false for the second half of a double click, tap or Enter, whichever button that lands
// on.
pub fn is_first(event: PointerEvent) -> Bool {
  press = Press {
    time_stamp: event.time_stamp,
    left: event.client_x - event.x,
    top: event.client_y - event.y,
    width: event.width,
    height: event.height,
  }

  if event.click_count > 1 or (@last is some(last) and press.repeats(last)) { return false }

  @last = press
  true
}

fn Press.repeats(self, earlier: Press) -> Bool {
  @time_stamp - earlier.time_stamp < max_gap_ms
    and earlier.left - @width < @left < earlier.left + earlier.width
    and earlier.top - @height < @top < earlier.top + earlier.height
}
