// What she should do next with a tube, and how it stands against its note.
import ./pitch
import ./plan { shortest_tube }
import ./progress { Progress }
import ./tube { Tube, is_right }

pub type Step =
  | saw(piece: Int, length: Int)
  | find_pipe(length: Int)
  | measure_first
  | trim_to(length: Int)

// A tube `stays_flat` if its note needs one that's too short to hang.
pub type Finding = right | short_by(lacking: Int) | stays_flat

// It has both only for a tube that's to be sawn or trimmed, and will still be flat.
pub data Advice { step: Step? = none, finding: Finding? = none }

pub fn for_tube(work: Progress, tube: Tube) -> Advice {
  spec is_to_measure = result.step == Step.measure_first
  spec note_pitch = pitch.of_note(tube.note)

  // She's asked to measure just those tubes that go by neither their own pitch nor the one in use.
  claim is_to_measure == (tube.basis is not :own(_) and tube.basis != work.basis_in_use())

  // She's told to saw just the unsawn tubes, each where it's planned and with its allowance.
  spec to_saw = tube.length + work.plan.pipe.allowance
  claim is_to_measure or match tube.stage {
    :planned(piece) => result.step == Step.saw(piece, to_saw)
    :needs_pipe => result.step == Step.find_pipe(to_saw)
    :sawn(_) => result.step is none | some(:trim_to(_))
  }

  // A sawn tube's advice leads to the nearest whole millimeter for its note, and at least 80.
  spec is_tuning = tube.is_sawn() and not is_to_measure
  spec wanted = match (result.step, result.finding) {
    (some(:trim_to(length)), _) => length
    (_, some(:short_by(lacking))) => tube.length + lacking
    else => tube.length
  }

  claim if is_tuning {
    any nearest: Int {
      pitch.is_nearest(tube.measured(work.plan.pipe.test_piece), nearest, note_pitch)
        and wanted == max(nearest, 80)
    }
  }

  // That trusts the tube's basis. This adds that the basis isn't one that she has since replaced,
  // so it would fail if the code and the first claim both let an outdated tube through.
  claim if is_tuning { is_right(best_known(work, tube), wanted, tube.note) }

  // A tube is called right only if no other whole length is nearer to its note's.
  claim if result.finding == Finding.right {
    pitch.is_nearest(best_known(work, tube), tube.length, note_pitch)
  }

  // The nearest whole millimeter is under 80 if the note is still higher than 79.5 mm rings.
  claim (result.finding == Finding.stays_flat)
    == (4 * best_known(work, tube) < 159 * 159 * note_pitch and not is_to_measure)
  claim if result == Advice { finding: :stays_flat } { tube.length == 80 }

  // She's always told something, and a tube with a step to come is never right or too short.
  claim if result.step is none {
    result.finding is not none
  } else {
    result.finding is none | some(:stays_flat)
  }

  // She's never told to trim a tube that it wouldn't shorten, or that a long one is too short.
  claim if result.step is some(:trim_to(length)) { 80 <= length < tube.length }
  claim if result.finding is some(:short_by(lacking)) { lacking > 0 }

  if not tube.is_measured() and tube.basis != work.basis_in_use() {
    return Advice { step: :measure_first }
  }

  reading = tube.reading(work.plan.pipe.test_piece)
  nearest = pitch.nearest_length(reading.constant(), pitch.of_note(tube.note))
  right = max(nearest, shortest_tube)
  step: Step? = match tube.stage {
    :planned(piece) => :saw(piece, work.saw_length(tube))
    :needs_pipe => :find_pipe(work.saw_length(tube))
    :sawn(_) => if tube.length > right { :trim_to(right) } else { none }
  }

  if nearest < shortest_tube { return Advice { step, finding: :stays_flat } }
  if step is not none { return Advice { step } }
  Advice { finding: if tube.length < right { :short_by(right - tube.length) } else { :right } }
}

// The best that's known of a tube's pipe: its own measurement, or else the one in use, or else the
// test piece.
spec fn best_known(work: Progress, tube: Tube) -> Int {
  if tube.basis is :own(own) {
    own.measured()
  } else if work.sizing is some(sizing) {
    sizing.reading.measured()
  } else {
    work.plan.pipe.test_piece.measured()
  }
}
