// What she should do next with a tube, to tune it.
import ./pitch
import ./plan { shortest_tube }
import ./progress { Progress }
import ./tube { Tube, is_right, right_length }

// `at_shortest` is a tube that's still flat, but would be too short to hang if it were trimmed.
pub type Advice =
  | measure_first
  | trim_to(length: Int)
  | right
  | at_shortest
  | short_by(lacking: Int)

pub fn for_tube(work: Progress, tube: Tube) -> Advice {
  // She's asked to measure just those tubes that go by neither their own pitch nor the one in use.
  claim (result == :measure_first)
    == (tube.basis is not :own(_) and tube.basis != work.basis_in_use())

  // The right length is the nearest whole millimeter for the note, and at least 80.
  spec wanted = match result {
    :trim_to(length) => length
    :measure_first | :right | :at_shortest => tube.length
    :short_by(lacking) => tube.length + lacking
  }

  claim result == :measure_first or any nearest: Int {
    pitch.is_nearest(tube.measured(work.plan.pipe.test_piece), nearest, pitch.of_note(tube.note))
      and wanted == max(nearest, 80)
  }

  // It never goes by a measurement that she has since replaced.
  claim result == :measure_first or is_right(best_known(work, tube), wanted, tube.note)

  // A tube is called right only if no other whole length is nearer to its note's.
  claim if result == :right {
    pitch.is_nearest(best_known(work, tube), tube.length, pitch.of_note(tube.note))
  }

  claim if result == :at_shortest { tube.length == 80 and stays_flat(work, tube) }

  // She's never told to trim a tube that it wouldn't shorten, or that a long one is too short.
  claim if result is :trim_to(length) { 80 <= length < tube.length }
  claim if result is :short_by(lacking) { lacking > 0 }

  if is_outdated(work, tube) { return :measure_first }
  right = right_length(tube.reading(work.plan.pipe.test_piece).constant(), tube.note)
  if tube.length > right { return :trim_to(right) }
  if tube.length < right { return :short_by(right - tube.length) }
  if stays_flat(work, tube) { :at_shortest } else { :right }
}

// Whether a tube's note needs one that's too short to hang. That isn't said of a tube that she's
// asked to measure first.
pub fn stays_flat(work: Progress, tube: Tube) -> Bool {
  // The nearest whole millimeter is under 80 if the note is still higher than 79.5 mm rings.
  claim result
    == (4 * best_known(work, tube) < 159 * 159 * pitch.of_note(tube.note)
      and not is_outdated(work, tube))

  nearest = pitch.nearest_length(
    tube.reading(work.plan.pipe.test_piece).constant(),
    pitch.of_note(tube.note),
  )
  nearest < shortest_tube and not is_outdated(work, tube)
}

fn is_outdated(work: Progress, tube: Tube) -> Bool {
  not tube.is_measured() and tube.basis != work.basis_in_use()
}

// The best that's known of a tube's pipe: its own measurement, or else the one in use, or else the
// test piece.
spec fn best_known(work: Progress, tube: Tube) -> Int {
  if tube.basis is :own(own) {
    own.measured()
  } else if work.sizing is some(sizing) {
    sizing.reading.measured()
  } else {
    work.plan.pipe.test_piece.measured()
  }
}
