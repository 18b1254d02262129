import random

test "the size dial runs from C6 down to C3" {
  expect Design { size: 0 }.wish().root == 84
  expect Design { size: 36 }.wish().root == 48
}

test "with plenty of pipe, even the smallest chime keeps all its notes" {
  // The lowest of these pitches is that of a brass tube about 4 mm across.
  design = Design {
    stock: [12_000],
    test_hertz: each(90.00, 942.00, 3000.00),
    scale: each(Scale.all),
    mood: each(Mood.all),
    size: 0,
    count: 8,
  }

  expect plan.grow(design.pipe(), design.wish())?.tubes.size == 8
}

// What follows is a slow, plain model of README.md's rules. It takes only the intervals from the
// code, and works in floats where the code uses whole numbers.
fn model_length(design: Design, note: Int) -> Int {
  hertz = (440.0 * (F64(note - 69) / 12.0).exp2()).round_to(3)
  exact = F64(design.test_length) * (F64(design.test_hertz.units) / 100.0 / hertz).sqrt()

  // A length that's exactly halfway rounds up, even if the floats leave it a hair short.
  (exact + 1e-10).round().to_int() else panic("a length is a number")
}

// Tries each piece with every group of the tubes that are left. A group is a set of bits.
fn model_can_cut(design: Design, lengths: [Int]) -> Bool {
  var needs: List<Int> = [0]
  for length in lengths {
    needs += needs.map(need => need + length + design.allowance + design.kerf)
  }

  var is_cut = List.filled_by(needs.size, group => group == 0)
  for whole in design.stock {
    before = copy is_cut
    for group, need in needs {
      if need > whole { continue }
      for done, was_cut in before {
        if was_cut { is_cut[done | group] = true }
      }
    }
  }

  is_cut[needs.size - 1]
}

// Each tube's note and length.
fn model_tubes(design: Design) -> List<(Int, Int)> {
  var smallest = 84
  while smallest > 60 and model_length(design, smallest + 26) < 80 { smallest -= 1 }

  for count in reverse 3..=design.count {
    intervals = music.intervals(design.scale, design.mood, count)
    var notes = intervals.map(interval => Int(smallest - design.size + interval))
    while notes.all(note => note <= 108 and model_length(design, note) >= 80) {
      if model_can_cut(design, notes.map(note => model_length(design, note))) {
        return notes.map(note => (note, model_length(design, note)))
      }

      notes = notes.map(note => note + 1)
    }
  }

  []
}

fn grown_tubes(design: Design) -> List<(Int, Int)> {
  (design.grow()?.tubes else []).map(tube => (Int(tube.note), tube.length))
}

test "any design grows what a plain model does" (design: Design) {
  expect grown_tubes(design) == model_tubes(design)
}

// Generated designs lean to the extremes, where all or nothing fits. These are in between.
test "a box of scraps grows what the model does, whether the set fits, moves or loses a note" {
  var rng = random.new(1), outcomes = Map<(Bool, Bool), Int>()
  for turn in 0..1000 {
    design = Design {
      stock: List.filled_by(1 + rng.below(12), _ => PieceLength(60 + rng.below(500))),
      test_length: 50 + rng.below(450),
      test_hertz: pitch.Hundredths.units(30_000 + rng.below(120_000)),
      kerf: rng.below(21),
      allowance: turn % 21,
      scale: Scale.all[rng.below(Scale.all.size)],
      mood: Mood.all[rng.below(Mood.all.size)],
      // Only a chime that's already small can lose a note without moving.
      size: if turn % 4 == 0 { 0 } else { rng.below(37) },
      count: 3 + rng.below(6),
    }

    expect grown_tubes(design) == model_tubes(design)
    grown = design.grow() else continue
    outcomes.get_or_insert(
      (grown.root > design.wish().root, grown.tubes.size < design.count),
      0,
    ) += 1
  }

  expect outcomes.size == 4 and outcomes.all((_, times) => times >= 5)
}
