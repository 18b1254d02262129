import random
import ./advice { Advice }
import ./design { Design }
import ./helpers { cutting, likely_entry }
import ./pitch
import ./progress { Refusal }
import ./tube { Stage }

test "Undo takes back the entries, last first, and stops at Start cutting" {
  entries: List<Entry> = [
    :sawn(65, 0, 567), :measured(65, 470.00), :sized_from(65), :trimmed(65, 560), :scrapped(65),
    :added(300),
  ]
  var chosen = cutting(entries)
  for kept in reverse 0..entries.size {
    chosen.undo()
    expect chosen == cutting(entries[..kept])
  }

  chosen.undo()
  expect chosen.job is not none and chosen.progress() == Design {}.progress()
}

test "an entry that's refused isn't kept, and none is taken before Start cutting" {
  var chosen = cutting([]), unstarted = Design {}
  expect chosen.enter(:sawn(69, 2, 899)) fails Refusal.more_than_piece(2, 900)
  expect unstarted.enter(:sawn(69, 2, 898)) fails Refusal.out_of_date
  expect chosen == cutting([]) and unstarted == Design {}
}

test "Start cutting doesn't start a job over, or start one with no plan" {
  var chosen = each(cutting([:sawn(65, 0, 657)]), Design { stock: [] })
  before = copy chosen
  chosen.start_cutting()
  expect chosen == before
}

// What follows is a slow, plain model of README.md's rules at the saw. It takes only the first plan
// from the code, and works in floats. A tube's `test` is the length and pitch that it goes by,
// and `in_use` is the note, length and pitch that the rest are sized from.
data ModelTube {
  note: Int,
  finished: Int,
  sawn: Int? = none,
  test: (Int, F64),
  is_measured: Bool = false,
}

data Model {
  chosen: Design,
  left: List<Int>,
  tubes: List<ModelTube>,
  in_use: (Int, (Int, F64))? = none,
}

fn test_of(chosen: Design) -> (Int, F64) {
  (chosen.test_length, F64(chosen.test_hertz.units) / 100.0)
}

fn hertz_at(test: (Int, F64), length: Int) -> F64 { test.1 * (F64(test.0) / F64(length)).powi(2) }

fn nearest_length(test: (Int, F64), note: Int) -> Int {
  wanted = (440.0 * (F64(note - 69) / 12.0).exp2()).round_to(3)
  exact = F64(test.0) * (test.1 / wanted).sqrt()
  (exact + 1e-10).round().to_int_clamped()
}

fn right_length(test: (Int, F64), note: Int) -> Int { max(nearest_length(test, note), 80) }

fn Model.to_saw(self, note: Int) -> ModelTube {
  test = @in_use?.1 else test_of(@chosen)
  ModelTube { note, finished: right_length(test, note), test }
}

fn Model.at(self, note: Int) -> Int {
  @tubes.find_where(tube => tube.note == note) else panic("it's one of the notes")
}

// Returns false if the entry is refused.
fn Model.enter(edit self, entry: Entry) -> Bool {
  match entry {
    :sawn(note, piece, length) => {
      at = @at(note)
      if @tubes[at].sawn is not none or length < 80 { return false }
      if length + @chosen.kerf > @left[piece] { return false }
      @left[piece] -= length + @chosen.kerf
      @tubes[at].sawn = length
    }
    :measured(note, measured) => {
      (at, hertz) = (@at(note), F64(measured.units) / 100.0)
      length = @tubes[at].sawn else return false
      if (hertz / hertz_at(test_of(@chosen), length)).log2().abs() > 0.5 { return false }
      @tubes[at].test = (length, hertz)
      @tubes[at].is_measured = true
    }
    :sized_from(note) => {
      if not @tubes[@at(note)].is_measured { return false }
      @in_use = (note, @tubes[@at(note)].test)
      @tubes = @tubes.map(tube => if tube.sawn is none { @to_saw(tube.note) } else { tube })
    }
    :trimmed(note, length) => {
      at = @at(note)
      if not (80 <= length <= (@tubes[at].sawn else 0)) { return false }
      @tubes[at].sawn = length
    }
    :scrapped(note) => {
      at = @at(note)
      length = @tubes[at].sawn else return false
      if @left.size < 12 { @left.push(length) }
      @tubes[at] = @to_saw(note)
    }
    :added(length) => if @left.size < 12 { @left.push(length) } else { return false }
  }

  true
}

fn Model.need(self, tube: ModelTube) -> Int { tube.finished + @chosen.allowance + @chosen.kerf }

// The notes of the best set of unsawn tubes that can be cut from these pieces. It tries each piece
// with every group of the tubes that are left.
fn Model.best_notes(self, pieces: [Int]) -> List<Int> {
  var needs: List<Int> = [0], notes: List<List<Int>> = [[]]
  for tube in @tubes.filter(it => it.sawn is none) {
    needs += needs.map(need => need + @need(tube))
    notes += notes.map(group => group + [tube.note])
  }

  var groups = Set.of([0])
  for whole in pieces {
    for done in copy groups {
      for group, need in needs {
        if need <= whole { groups.add(done | group) }
      }
    }
  }

  var best = List<Int>()
  for group in groups {
    if (-notes[group].size, notes[group]) < (-best.size, best) { best = notes[group] }
  }

  best
}

// Whether the unsawn tubes all fit the pieces that they have in this plan.
fn Model.fits(self, planned: Progress) -> Bool {
  var left = copy @left
  for i, tube in @tubes {
    if tube.sawn is none and planned.tubes[i].stage is :planned(piece) {
      left[piece] -= @need(tube)
    }
  }

  left.all(it => it >= 0)
}

// Where an unsawn tube is planned comes from the code, and `check` judges that by itself.
fn Model.advice_for(self, tube: ModelTube, stage: Stage) -> Advice {
  is_outdated = not tube.is_measured and tube.test != (@in_use?.1 else test_of(@chosen))
  if is_outdated { return Advice { step: :measure_first } }

  right = right_length(tube.test, tube.note)
  to_saw = right + @chosen.allowance
  var advised = match tube.sawn {
    none if stage is :planned(piece) => Advice { step: :saw(piece, to_saw) }
    none => Advice { step: :find_pipe(to_saw) }
    some(length) if length > right => Advice { step: :trim_to(right) }
    some(length) if length < right => Advice { finding: :short_by(right - length) }
    some(_) => Advice { finding: :right }
  }

  if nearest_length(tube.test, tube.note) < 80 { advised.finding = :stays_flat }
  advised
}

fn Model.check(self, before: Progress, work: Progress) {
  expect work.pieces.map(piece => Int(piece.left)) == @left
  expect @in_use == work.sizing.map(it => {
    (Int(it.note), (it.reading.length, F64(it.reading.hertz.units) / 100.0))
  })

  for i, tube in @tubes {
    (found, length) = (work.tubes[i], tube.sawn else tube.finished)
    expect (Int(found.note), found.length, found.is_sawn())
      == (tube.note, length, tube.sawn is not none)
    expect pitch.in_hertz(found.pitch).is_near(hertz_at(tube.test, length), 0.0011)
    expect advice.for_tube(work, found) == @advice_for(tube, found.stage)
  }

  planned = work.tubes.filter(tube => tube.stage is :planned(_)).map(tube => Int(tube.note))
  expect planned == @best_notes(@left) and @fits(work)

  unsawn = List.filled_by(@tubes.size, i => i).filter(i => @tubes[i].sawn is none)
  if unsawn.all(i => before.tubes[i].stage is :planned(_)) and @fits(before) {
    expect unsawn.all(i => work.tubes[i].stage == before.tubes[i].stage)
  }

  if planned.size < unsawn.size {
    extra = Int(work.missing_piece() else panic("12 meters is enough"))
    expect @best_notes(@left + [extra]).size == unsawn.size
    expect @best_notes(@left + [extra - 1]).size < unsawn.size
  }
}

test "a day at the saw goes as a plain model says" {
  var rng = random.new(1), refusals = 0, shortages = 0, resizings = 0
  for _ in 0..60 {
    var chosen = Design {
      stock: List.filled_by(1 + rng.below(11), _ => PieceLength(200 + rng.below(700))),
      kerf: rng.below(21),
      allowance: rng.below(21),
      size: rng.below(37),
      count: 3 + rng.below(6),
    }

    grown = chosen.grow() else continue
    tubes = grown.tubes.map(it => {
      ModelTube { note: it.note, finished: it.length, test: test_of(chosen) }
    })

    var model = Model { chosen, left: chosen.stock.map(whole => Int(whole)), tubes }
    chosen.start_cutting()
    for _ in 0..30 {
      (before, entry) =
        (chosen.progress() else panic("it's possible"), likely_entry(chosen, edit rng))
      var is_taken = true
      chosen.enter(entry) catch _ { is_taken = false }
      expect is_taken == model.enter(entry)
      work = chosen.progress() else panic("it's possible")
      model.check(before, work)
      if not is_taken { refusals += 1 }
      if work.tubes.any(tube => tube.stage == :needs_pipe) { shortages += 1 }
      if work.sizing != before.sizing { resizings += 1 }
    }
  }

  expect 200 < refusals < 1000 and 200 < shortages < 1000 and resizings > 50
}
