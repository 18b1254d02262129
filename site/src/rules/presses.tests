const dial = Vector { x: 100.0, y: 100.0 }

// A first press that has just ended at the window's corner, at time 0.
fn after_first(is_finger: Bool, held: Vector? = none) -> Presses {
  var presses = Presses()
  pointer = Pointer { point: Vector {}, time_ms: 0.0, is_finger }
  presses.press(false)
  if held is some(place) { expect presses.grab_dial(pointer, place) == :fresh }
  presses.release(pointer)
  presses
}

test "a dial knows a second half by its time, its distance and what took the first" {
  moved = Vector { x: 100.0, y: 101.0 }
  (held, is_finger, distance, time_ms, grab) = each<(Vector?, Bool, F64, F64, Grab)>(
    (dial, false, 8.0, 500.0, :repeated),
    (dial, false, 8.0, 501.0, :fresh),
    (dial, true, 9.0, 100.0, :fresh),
    (moved, false, 8.0, 100.0, :stray),
    (none, false, 9.0, 100.0, :fresh),
    (none, true, 40.0, 500.0, :stray),
    (none, true, 41.0, 100.0, :fresh),
  )

  var presses = after_first(is_finger, held: held)
  expect presses.grab_dial(Pointer { point: Vector { x: distance }, time_ms, is_finger }, dial)
    == grab
}

test "a tap that the browser hasn't counted is a second half, if it's quick and on the same control" {
  (is_finger, is_same, time_ms, click_count, is_taken) = each(
    (true, true, 500.0, 1, false),
    (true, true, 501.0, 1, true),
    (true, false, 100.0, 1, true),
    (false, true, 100.0, 1, true),
    (true, true, 100.0, 0, true),
    (false, false, 900.0, 2, false),
  )

  var presses = after_first(is_finger)
  presses.press(is_same)
  presses.release(Pointer { point: Vector {}, time_ms, is_finger })
  expect presses.take_click(click_count, false) == is_taken
}

test "a second half rings only if the first did too" (first_rings: Bool, second_rings: Bool) {
  var presses = Presses()
  expect presses.take_click(1, first_rings)
  expect presses.take_click(2, second_rings) == (first_rings and second_rings)
}

test "a second half may move the focus only on the same control, and where nothing keeps it" {
  var presses = Presses()
  expect presses.may_move_focus(1, true) and not presses.may_move_focus(2, false)
  presses.press(true)
  expect presses.may_move_focus(2, false) and not presses.may_move_focus(2, true)
}
