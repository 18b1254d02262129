// Tells the second half of a double click or tap from a new press. Three things can come of a
// press, at different moments, and each is judged by what's known by then.
//
//   What happens      When         Judged by
//   A dial turns      pointerdown  `grab_dial`: time and place, since nothing is counted yet
//   The focus moves   mousedown    `may_move_focus`: the browser's count of clicks
//   A button acts     click        `take_click`: that count, or else time and control for a finger
import ./vector { Vector }

// A second half comes this soon after the first has ended.
const longest_gap_ms = 500.0

// It may be this many pixels off. A finger can be further, but on the dial that it has just turned,
// that's taken for a new setting.
const slip = 8.0
const finger_slip = 40.0

// Where in the window a pointer went down or came up, and when.
pub data Pointer { point: Vector, time_ms: F64, is_finger: Bool = false }

// The end of a press. `dial` is where in the window the dial was that it held, if any.
data Release { pointer: Pointer, dial: Vector?, is_second_tap: Bool }

// `repeated` is a second half on the dial that took the first, which may go on to drag it. `stray`
// is one on a dial that has come under the pointer, or moved under it.
pub type Grab = fresh | repeated | stray

// All that has to be remembered of the latest presses.
pub type Presses {
  is_on_same_control: Bool = false,
  held_dial: Vector? = none,
  released: Release? = none,
  has_just_rung: Bool = false,
}

pub fn Presses.new() -> Presses { Presses {} }

pub fn Presses.press(edit self, is_on_same_control: Bool) {
  @is_on_same_control = is_on_same_control
}

// A phone's browser may not count taps as it does clicks, so they're counted here.
pub fn Presses.release(edit self, pointer: Pointer) {
  is_quick = @released is some(first) and first.is_just_before(pointer)
  is_second_tap = pointer.is_finger and @is_on_same_control and is_quick
  @released = Release { pointer, dial: @held_dial.take(), is_second_tap }
}

// `dial` is where in the window the dial is.
pub fn Presses.grab_dial(edit self, pointer: Pointer, dial: Vector) -> Grab {
  grab = @released.map(first => first.judge_next(pointer, dial)) else :fresh
  if grab != :stray { @held_dial = dial }
  grab
}

// A second half may select a word that was there for the first. It may not move the focus to
// anything new, or by a part of the page that `keeps_focus`, such as a label or a knob.
pub fn Presses.may_move_focus(self, click_count: Int, keeps_focus: Bool) -> Bool {
  click_count <= 1 or (@is_on_same_control and not keeps_focus)
}

// Returns false if the click is to be dropped. A second half counts only if both halves ring.
pub fn Presses.take_click(edit self, click_count: Int, rings: Bool) -> Bool {
  // A click that's made by a key has a count of 0.
  is_second = click_count > 1 or (click_count == 1 and (@released?.is_second_tap else false))
  if is_second { return rings and @has_just_rung }

  @has_just_rung = rings
  true
}

fn Release.is_just_before(self, next: Pointer) -> Bool {
  next.time_ms - @pointer.time_ms <= longest_gap_ms
}

fn Release.judge_next(self, next: Pointer, dial: Vector) -> Grab {
  if not @is_just_before(next) { return :fresh }

  distance = (next.point - @pointer.point).length()
  if @dial is some(before) and (dial - before).length() < 1.0 {
    return if distance <= slip { :repeated } else { :fresh }
  }

  if distance <= (if next.is_finger { finger_slip } else { slip }) { :stray } else { :fresh }
}
