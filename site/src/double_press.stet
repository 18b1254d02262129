// Makes a double click or tap do just what a single one does.
import browser
import ./rules/vector { Vector }

// A second half comes this soon after the first has ended.
const longest_gap_ms = 500.0

// It may be this many pixels off. A finger can be further, but on the dial that it has just turned,
// that's taken for a new setting.
const slip = 8.0
const finger_slip = 40.0

// The end of a press. `dial` is where in the window the dial was that it held, if any.
data Release { point: Vector, time_ms: F64, dial: Vector? }

var latest: Release? = none
var held_dial: Vector? = none

// What the latest press is on, and whether the one before was on that too.
var pressed: Element? = none
var is_pressed_again = false

// A phone's browser may not count taps as it does clicks.
var is_second_tap = false
var has_just_rung = false

// These listen ahead of every control, so that none has to count clicks for itself.
pub fn drop_second_halves() {
  document.on_pointerdown(event => note_press(event.target_element), capture: true)
  document.on_mousedown(event => keep_focus(event), capture: true)
  document.on_click(event => screen_click(event), capture: true)
}

fn note_press(target: Element?) {
  control = target?.closest("button, label") else target
  @is_pressed_again = control == @pressed
  @pressed = control
}

// The page calls this for every press, so that its time is by the same clock as a dial's.
pub fn note_release(event: PointerEvent) {
  is_quick = @latest is some(first) and first.is_just_before(event.time_stamp)
  @is_second_tap = event.touch and @is_pressed_again and is_quick
  point = Vector { x: event.client_x, y: event.client_y }
  @latest = Release { point, time_ms: event.time_stamp, dial: @held_dial.take() }
}

fn Release.is_just_before(self, time_ms: F64) -> Bool { time_ms - @time_ms <= longest_gap_ms }

// A second half may select a word that was there for the first, but doesn't move the focus.
fn keep_focus(event: MouseEvent) {
  if event.detail <= 1 { return }

  // A knob or a label takes the focus from its field, and only its click would give that back.
  is_for_field = event.target_element?.matches("svg, svg *, label, label span") else false
  if is_for_field or not @is_pressed_again { event.prevent_default() }
}

// A control that has `data-rings` may be played as fast as she likes, since each strike is heard.
fn screen_click(event: browser.PointerEvent) {
  // A click that's made by a key has a count of 0.
  is_second = event.detail > 1 or (event.detail == 1 and @is_second_tap)
  rings = event.target_element?.closest("[data-rings]") is not none
  if is_second and not (rings and @has_just_rung) {
    event.prevent_default()
    event.stop_propagation()
  } else {
    @has_just_rung = rings
  }
}

// `repeated` is a second half on the dial that took the first, which may go on to drag it. `stray`
// is one on a dial that has come under the pointer, or moved under it.
pub type Grab = fresh | repeated | stray

// A dial turns as soon as it's pressed, which is before the browser has counted the presses.
pub fn grab_dial(event: PointerEvent) -> Grab {
  point = Vector { x: event.client_x, y: event.client_y }
  dial = point - Vector { x: event.x, y: event.y }
  grab = @latest.map(first => judge(first, event, point, dial)) else :fresh
  if grab != :stray { @held_dial = dial }
  grab
}

fn judge(first: Release, event: PointerEvent, point: Vector, dial: Vector) -> Grab {
  if not first.is_just_before(event.time_stamp) { return :fresh }
  distance = (point - first.point).length()
  if first.dial is some(before) and (dial - before).length() < 1.0 {
    return if distance <= slip { :repeated } else { :fresh }
  }

  if distance <= (if event.touch { finger_slip } else { slip }) { :stray } else { :fresh }
}
