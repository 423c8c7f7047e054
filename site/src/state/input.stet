// The learner's keys, mouse and fingers.
import ../rules/bellows { Hands, Position }
import ../rules/controls { Control, Controls }
import ./settings

// The picture can be grabbed anywhere, so `hand` is the pointer's place plus an `offset`, which
// makes it start out level with the bellows.
pub data Drag { pointer: Int, offset: Int, hand: Int }

pub var held = Controls()
pub var drag: Drag? = none

pub fn hands(position: Position) -> Hands {
  on_keys = @held.hands(settings.box, settings.loudness)
  hand = @drag?.hand else return on_keys
  Hands { ..on_keys, arm: bellows.drag(position, hand) }
}

// The pointer that began a drag keeps it until it's lifted.
pub fn grab(event: PointerEvent, place: Int, position: Position) {
  if event.button != 0 or (@drag is some(drag) and drag.pointer != event.id) { return }
  @drag = Drag { pointer: event.id, offset: position - place, hand: position }
}

pub fn move_hand(event: PointerEvent, place: Int) {
  if edit @drag is some(drag) and drag.pointer == event.id { drag.hand = place + drag.offset }
}

pub fn key_down(event: KeyEvent) {
  // A Mac doesn't report the keys that are let go while Command is down.
  if event.meta { @held.release_all(:key) }
  if event.in_text_field or event.ctrl or event.alt or event.meta { return }
  control = Control.for_key(event.code) else return
  event.prevent_default()
  @held.press(control, :key)
}

pub fn key_up(event: KeyEvent) {
  control = Control.for_key(event.code) else return

  // Otherwise letting go of the space bar would click whichever button has the focus.
  event.prevent_default()
  @held.release(control, :key)
}

// The mouse latches a control only if it may be needed for the bellows next.
pub fn pointer_down(control: Control, event: PointerEvent) {
  if event.button != 0 { return }
  if event.touch or control is :arm(_) or @held.direction() is not none {
    @held.release(control, :latch)
    @held.press(control, :pointer(event.id))
  } else {
    @held.toggle_latch(control)
  }
}

// Enter and screen readers click without a pointer.
pub fn click(control: Control, event: PointerEvent) {
  if event.click_count == 0 { @held.toggle_latch(control) }
}

pub fn pointer_up(event: PointerEvent) {
  @held.release_all(:pointer(event.id))
  if @drag?.pointer == event.id { @drag = none }
}

pub fn let_go() {
  @held = Controls()
  @drag = none
}

// A key that's let go in another window is never reported.
task let_go_on_leaving {
  loop {
    await Window.wait_for(["blur"])
    let_go()
  }
}

// Nor is a finger that's lifted from a button which the new box doesn't have.
task let_go_when_the_box_changes {
  restart on settings.tuning

  let_go()
}
