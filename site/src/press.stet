// Whether a mouse button or a finger is down. A browser only clicks a control that's still under
// the pointer at the release, so whatever could move one has to wait for that.

// A tap is two presses: the finger's, and then a make-believe mouse's, which moves the focus.
const starts = ["pointerdown", "mousedown"]

// A select's list or the browser's menu can keep a release from the page, so a key ends a press
// too.
const ends = ["pointerup", "mouseup", "pointercancel", "contextmenu", "keydown"]

pub var is_down = false

task follow {
  loop {
    await Window.wait_for(starts)
    @is_down = true
    await Window.wait_for(ends)
    @is_down = false
  }
}

// Returns at once if nothing is down.
pub fn release() {
  if @is_down { await Window.wait_for(ends) }
}
