// Makes a double click or tap do just what a single one does. rules/presses.stet does the judging,
// and this tells it of the browser's events, and drops those that it turns down.
import browser
import ./rules/presses { Grab, Pointer, Presses }
import ./rules/vector { Vector }

// A view puts this on a control that rings. She always hears what she rings, so it takes both
// halves of a double press.
const rings_every_press = "[data-rings-every-press]"

// A view puts this on what gives its field the focus when it's clicked, as a label does. A second
// half would take the focus away, and its click wouldn't be there to give it back.
const focuses_field = "[data-focuses-field], [data-focuses-field] *, label, label span"

// A second half on an icon or a picture selects no words, and leaves the focus where it is.
const drawing = "svg, svg *"

var presses = Presses()
var last_control: Element? = none

// These listen ahead of every control, so that none has to count clicks for itself.
pub fn drop_second_halves() {
  document.on_pointerdown(event => note_press(event.target_element), capture: true)
  document.on_mousedown(event => screen_focus(event), capture: true)
  document.on_click(event => screen_click(event), capture: true)
}

fn note_press(target: Element?) {
  control = target?.closest("button, label") else target
  @presses.press(control == @last_control)
  @last_control = control
}

fn screen_focus(event: MouseEvent) {
  keeps_focus = event.target_element?.matches("{focuses_field}, {drawing}") else false
  if not @presses.may_move_focus(event.detail, keeps_focus) { event.prevent_default() }
}

fn screen_click(event: browser.PointerEvent) {
  rings = event.target_element?.closest(rings_every_press) is not none
  if not @presses.take_click(event.detail, rings) {
    event.prevent_default()
    event.stop_propagation()
  }
}

// A dial asks this before it turns, since only its own handler is told where it is.
pub fn grab_dial(event: PointerEvent) -> Grab {
  pointer = pointer_of(event)
  @presses.grab_dial(pointer, pointer.point - Vector { x: event.x, y: event.y })
}

// The page calls this for every press, so that its time is by the same clock as a dial's.
pub fn note_release(event: PointerEvent) { @presses.release(pointer_of(event)) }

fn pointer_of(event: PointerEvent) -> Pointer {
  point = Vector { x: event.client_x, y: event.client_y }
  Pointer { point, time_ms: event.time_stamp, is_finger: event.touch }
}
