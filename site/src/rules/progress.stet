// How far the cutting of a plan has got. The page shows and plays this, even before the first cut.
import ./design { PieceLength, Stock, most_pieces }
import ./packing
import ./pitch { Hundredths, Millihertz, Note, Reading, TestPiece }
import ./placing
import ./plan { Pipe, Plan, shortest_tube }
import ./shortfall

// A cut that she's made. It stays on its piece's account, whatever becomes of the tube.
pub data Sawn { note: Note, length: Int }

// `left` is what she has of a piece now.
pub data Piece { whole: Size, cuts: List<Sawn> = [], left: Size }

// The measurement that the rest are sized from. It's a copy, which outlasts any change to its tube.
pub data Sizing { note: Note, reading: Reading }

// A piece is known by its position in the list.
pub type Stage = planned(piece: Int) | needs_pipe | sawn(piece: Int, reading: Reading?)

// The length is a sawn tube's present one, and any other's finished one. `sized_by` is the
// measurement in use, or for a sawn tube the one that was in use when it was sawn.
pub data Tube {
  note: Note,
  length: Int,
  pitch: Millihertz,
  stage: Stage,
  sized_by: Reading? = none,
}

// `out_of_date` is an entry about a tube or a piece that isn't as the entry supposes, which could
// come from another tab or a damaged job.
pub type Refusal =
  | too_short
  | more_than_piece(piece: Int, left: Int)
  | more_than_tube(length: Int)
  | far_off(predicted: Millihertz)
  | no_room
  | out_of_date

// `at_shortest` is a tube that's still flat, but would be too short to hang if it were trimmed.
pub type Advice =
  | measure_first
  | trim_to(length: Int)
  | right
  | at_shortest
  | short_by(lacking: Int)

pub type Progress {
  pub readonly plan: Plan,
  pub readonly pieces: List<Piece>,
  pub readonly tubes: List<Tube>,
  pub readonly sizing: Sizing? = none,
}
  // Every millimeter is accounted for.
  claim every piece in @pieces {
    piece.cuts.sum(cut => cut.length + @plan.pipe.kerf) + piece.left == piece.whole
  }
  // No plan uses pipe that she no longer has.
  claim @pieces.size > 0
  claim every tube in @tubes {
    if tube.stage is :planned(at) { 0 <= at < @pieces.size }
  }
  claim every at, piece in @pieces { planned_from(@tubes, at, @plan.pipe) <= piece.left }
  // A tube needs pipe only if there's no way at all to cut every unsawn one from what's left.
  claim if any tube in @tubes { tube.stage == :needs_pipe } {
    every cuts: List<packing.Cut> { not cuts_all(cuts, @tubes, @pieces, @plan.pipe) }
  }
  // The notes stay put, and an unsawn tube has the plan's length until the rest are sized.
  claim @tubes.size == @plan.tubes.size
  claim every i, tube in @tubes {
    tube.note == @plan.tubes[i].note
      and tube.length >= shortest_tube
      and (tube.stage is :sawn(..) or @sizing is not none or tube.length == @plan.tubes[i].length)
  }
  // An unsawn tube goes by the measurement in use, and has its note's right length by that.
  claim every tube in @tubes {
    if not tube.is_sawn() {
      tube.sized_by == @sizing?.reading
        and (@sizing is none
          or is_right(tube.measured(@plan.pipe.test_piece), tube.length, tube.note))
    }
  }
  // Each tube rings as it now is, to within a thousandth of a hertz.
  claim every tube in @tubes { tube.rings_true(@plan.pipe.test_piece) }

// Pitch times length squared, by the tube's own measurement, or else by the one that sized it.
spec fn Tube.measured(self, test_piece: TestPiece) -> Int {
  if @stage is :sawn(_, some(own)) {
    10 * own.hertz.units * own.length * own.length
  } else if @sized_by is some(other) {
    10 * other.hertz.units * other.length * other.length
  } else {
    10 * test_piece.hertz.units * test_piece.length * test_piece.length
  }
}

// The best that's known of a tube's pipe: its own measurement, or else the one in use, or else the
// test piece.
spec fn Progress.best_known(self, tube: Tube) -> Int {
  if tube.stage is :sawn(_, some(own)) {
    10 * own.hertz.units * own.length * own.length
  } else if @sizing?.reading is some(in_use) {
    10 * in_use.hertz.units * in_use.length * in_use.length
  } else {
    10 * @plan.pipe.test_piece.hertz.units * @plan.pipe.test_piece.length
      * @plan.pipe.test_piece.length
  }
}

spec fn Tube.rings_true(self, test_piece: TestPiece) -> Bool {
  @pitch * (@length * @length) <= @measured(test_piece) < (@pitch + 1) * (@length * @length)
}

// It's the nearest whole millimeter for the note, or else it's 80 mm, and even that is flat.
spec fn is_right(measured: Int, length: Int, note: Note) -> Bool {
  pitch.is_nearest(measured, length, pitch.of_note(note))
    or (length == 80 and measured < 80 * 80 * pitch.of_note(note))
}

spec fn planned_from(tubes: [Tube], piece: Int, pipe: Pipe) -> Int {
  tubes.sum(tube => {
    if tube.stage == :planned(piece) { tube.length + pipe.allowance + pipe.kerf } else { 0 }
  })
}

// These cuts give every unsawn tube all that it needs, from what's left.
spec fn cuts_all(cuts: [packing.Cut], tubes: [Tube], pieces: [Piece], pipe: Pipe) -> Bool {
  cuts.size == tubes.size
    and (every i, cut in cuts {
      0 <= cut.piece < pieces.size
        and cut.length
          == (if tubes[i].stage is :sawn(..) {
            0
          } else {
            tubes[i].length + pipe.allowance + pipe.kerf
          })
    })
    and (every at, piece in pieces { packing.taken_from(cuts, at) <= piece.left })
}

pub fn Progress.new(grown: Plan) -> Progress {
  claim result.plan == grown and result.pieces.size == grown.pipe.stock.size
  claim result.sizing is none
  claim every at, whole in grown.pipe.stock { result.pieces[at] == Piece { whole, left: whole } }
  claim every i, tube in grown.tubes {
    result.tubes[i] == Tube {
      note: tube.note,
      length: tube.length,
      pitch: tube.pitch,
      stage: :planned(tube.piece),
    }
  }

  tubes = grown.tubes.map(tube => {
    Tube { note: tube.note, length: tube.length, pitch: tube.pitch, stage: :planned(tube.piece) }
  })

  Progress {
    plan: grown,
    pieces: grown.pipe.stock.map(whole => Piece { whole, left: whole }),
    tubes,
  }
}

// What will be left of a piece once its planned tubes are sawn.
pub fn Progress.offcut(self, piece: Int) -> Int {
  require 0 <= piece < @pieces.size
  claim result >= 0
  claim planned_from(@tubes, piece, @plan.pipe) + result == @pieces[piece].left

  pipe = @plan.pipe
  @pieces[piece].left - @tubes.sum(tube => {
    if tube.stage == :planned(piece) { tube.length + pipe.allowance + pipe.kerf } else { 0 }
  })
}

// The length at which an unsawn tube is to be sawn.
pub fn Progress.saw_length(self, tube: Tube) -> Int { tube.length + @plan.pipe.allowance }

pub fn Tube.is_sawn(self) -> Bool { @stage is :sawn(..) }

pub fn Tube.is_measured(self) -> Bool { @stage is :sawn(_, some(_)) }

// The shortest extra piece with which all the unsawn tubes could be cut.
pub fn Progress.missing_piece(self) -> PieceLength? {
  shortfall.shortest_extra(needs_of(@tubes, @plan.pipe), @pieces.map(piece => piece.left))
}

// This counts a tube that she has since scrapped.
pub fn Progress.has_cuts(self) -> Bool { @pieces.any(piece => not piece.cuts.is_empty()) }

// The pipe that she'd take back to the dials.
pub fn Progress.leftovers(self, with_tubes: Bool) -> Stock {
  // Each is pipe that she really has, and the longest is first.
  claim every length in result {
    (any piece in @pieces { piece.left == length })
      or (with_tubes and any tube in @tubes { tube.is_sawn() and tube.length == length })
  }

  claim every i in 1..result.size { result[i - 1] >= result[i] }

  var lengths = @pieces.map(piece => Int(piece.left)).filter(left => left > 0)
  if with_tubes {
    lengths += @tubes.filter(tube => tube.is_sawn()).map(tube => tube.length)
  }

  lengths.sort_by(length => -length)
  lengths.truncate(most_pieces)
  Stock(lengths.map(length => PieceLength(length)))
}

pub fn Progress.advice(self, tube: Tube) -> Advice {
  // She's asked to measure just those tubes that go by neither their own pitch nor the one in use.
  claim (result == :measure_first)
    == (tube.stage is not :sawn(_, some(_)) and tube.sized_by != @sizing?.reading)

  // The right length is the nearest whole millimeter for the note, and at least 80.
  spec wanted = match result {
    :trim_to(length) => length
    :measure_first | :right | :at_shortest => tube.length
    :short_by(lacking) => tube.length + lacking
  }

  claim result == :measure_first or any nearest: Int {
    pitch.is_nearest(tube.measured(@plan.pipe.test_piece), nearest, pitch.of_note(tube.note))
      and wanted == max(nearest, 80)
  }

  // It never goes by a measurement that she has since replaced.
  claim result == :measure_first or is_right(@best_known(tube), wanted, tube.note)

  // A tube is called right only if no other whole length is nearer to its note's.
  claim if result == :right {
    pitch.is_nearest(@best_known(tube), tube.length, pitch.of_note(tube.note))
  }

  claim if result == :at_shortest { tube.length == 80 and @stays_flat(tube) }

  // She's never told to trim a tube that it wouldn't shorten, or that a long one is too short.
  claim if result is :trim_to(length) { 80 <= length < tube.length }
  claim if result is :short_by(lacking) { lacking > 0 }

  if @is_outdated(tube) { return :measure_first }
  right = right_length(tube.constant(@plan.pipe.test_piece), tube.note)
  if tube.length > right { return :trim_to(right) }
  if tube.length < right { return :short_by(right - tube.length) }
  if @stays_flat(tube) { :at_shortest } else { :right }
}

// Whether a tube's note needs one that's too short to hang. That isn't said of a tube that she's
// asked to measure first.
pub fn Progress.stays_flat(self, tube: Tube) -> Bool {
  // The nearest whole millimeter is under 80 if the note is still higher than 79.5 mm rings.
  claim result
    == (4 * @best_known(tube) < 159 * 159 * pitch.of_note(tube.note) and not @is_outdated(tube))

  nearest = pitch.nearest_length(tube.constant(@plan.pipe.test_piece), pitch.of_note(tube.note))
  nearest < shortest_tube and not @is_outdated(tube)
}

fn Progress.is_outdated(self, tube: Tube) -> Bool {
  not tube.is_measured() and tube.sized_by != @sizing?.reading
}

fn right_length(constant: Int, note: Note) -> Int {
  claim result >= 80 and is_right(constant, result, note)

  max(pitch.nearest_length(constant, pitch.of_note(note)), shortest_tube)
}

fn Tube.constant(self, test_piece: TestPiece) -> Int {
  if @stage is :sawn(_, some(own)) { return own.constant() }
  if @sized_by is some(other) { other.constant() } else { test_piece.constant() }
}

// Works out the pitch of a tube that has changed.
fn rung(tube: Tube, test_piece: TestPiece) -> Tube {
  claim result == Tube { ..tube, pitch: result.pitch }
  claim result.rings_true(test_piece)

  Tube { ..tube, pitch: tube.constant(test_piece) / (tube.length * tube.length) }
}

fn Tube.resized(self, reading: Reading, test_piece: TestPiece) -> Tube {
  length = right_length(reading.constant(), @note)
  rung(Tube { ..self, length, sized_by: reading }, test_piece)
}

fn Progress.position_of(self, note: Note) -> Int {
  @tubes.find_where(tube => tube.note == note) else fail Refusal.out_of_date
}

// What an entry about a note finds. A set's notes are all different.
spec fn Progress.tube_for(self, note: Note) -> Tube? {
  @tubes.find_where(tube => tube.note == note).map(at => @tubes[at])
}

pub fn Progress.saw(edit self, note: Note, piece: Int, length: Int) {
  claim succeeds
    == (old @tube_for(note) is some(tube)
      and not tube.is_sawn()
      and 0 <= piece < old @pieces.size
      and 80 <= length <= old @pieces[piece].left - @plan.pipe.kerf)
  claim if succeeds {
    @pieces.size == old @pieces.size and every i, before in old @pieces {
      @pieces[i].left == before.left - (if i == piece { length + @plan.pipe.kerf } else { 0 })
    }
  }

  claim if succeeds {
    @tube_for(note)?.length == length and @tube_for(note)?.stage == Stage.sawn(piece, none)
  }

  // It goes by the measurement in use, so at its finished length it rings just as she heard it.
  claim if succeeds and old @tube_for(note) is some(before) and @tube_for(note) is some(after) {
    after.sized_by == @sizing?.reading and (length != before.length or after.pitch == before.pitch)
  }

  at = @position_of(note)
  if @tubes[at].is_sawn() or not (0 <= piece < @pieces.size) { fail Refusal.out_of_date }
  if length < shortest_tube { fail Refusal.too_short }
  (left, kerf) = (@pieces[piece].left, @plan.pipe.kerf)
  if length > left - kerf { fail Refusal.more_than_piece(piece, left) }

  @pieces[piece].cuts.push(Sawn { note, length })
  @pieces[piece].left = left - length - kerf
  @tubes[at] = rung(Tube { ..@tubes[at], length, stage: :sawn(piece, none) }, @plan.pipe.test_piece)
  @tubes = replan(@tubes, @pieces, @plan.pipe)
}

// A likely overtone is judged by the original test piece, so that readings can't creep toward one.
pub fn Progress.measure(edit self, note: Note, hertz: Hundredths) {
  claim succeeds
    == (old @tube_for(note) is some(tube)
      and tube.is_sawn()
      and @plan.pipe.test_piece.is_near(hertz, tube.length))
  claim @pieces == old @pieces and @tube_for(note)?.length == old @tube_for(note)?.length
  claim if succeeds { @tube_for(note)?.pitch == 10 * hertz.units }
  claim if succeeds and @tube_for(note) is some(tube) {
    tube.stage is :sawn(_, some(own)) and own == Reading { length: tube.length, hertz }
  }

  at = @position_of(note)
  :sawn(piece, _) = @tubes[at].stage else fail Refusal.out_of_date
  (length, test_piece) = (@tubes[at].length, @plan.pipe.test_piece)
  if not test_piece.is_near(hertz, length) { fail Refusal.far_off(test_piece.pitch_at(length)) }

  @tubes[at] =
    rung(Tube { ..@tubes[at], stage: :sawn(piece, Reading { length, hertz }) }, test_piece)
}

pub fn Progress.size_from(edit self, note: Note) {
  claim succeeds == (old @tube_for(note)?.stage is some(:sawn(_, some(_))))
  claim @pieces == old @pieces
  claim if old @tube_for(note)?.stage is some(:sawn(_, some(reading))) {
    @sizing == Sizing { note, reading }
  }

  :sawn(_, some(reading)) = @tubes[@position_of(note)].stage else fail Refusal.out_of_date

  @sizing = Sizing { note, reading }
  test_piece = @plan.pipe.test_piece
  resized =
    @tubes.map(tube => if tube.is_sawn() { tube } else { tube.resized(reading, test_piece) })
  @tubes = replan(resized, @pieces, @plan.pipe)
}

pub fn Progress.trim(edit self, note: Note, length: Int) {
  claim succeeds
    == (old @tube_for(note) is some(tube) and tube.is_sawn() and 80 <= length <= tube.length)
  claim @pieces == old @pieces and @tube_for(note)?.stage == old @tube_for(note)?.stage
  claim @tube_for(note)?.sized_by == old @tube_for(note)?.sized_by
  claim if succeeds { @tube_for(note)?.length == length }

  at = @position_of(note)
  if not @tubes[at].is_sawn() { fail Refusal.out_of_date }
  if length < shortest_tube { fail Refusal.too_short }
  if length > @tubes[at].length { fail Refusal.more_than_tube(@tubes[at].length) }

  @tubes[at] = rung(Tube { ..@tubes[at], length }, @plan.pipe.test_piece)
}

// With no room for another piece, the tube is thrown away.
pub fn Progress.scrap(edit self, note: Note) {
  claim succeeds == (old @tube_for(note) is some(tube) and tube.is_sawn())
  claim if succeeds and old @tube_for(note) is some(tube) {
    if old @pieces.size < 12 {
      @pieces == old @pieces + [Piece { whole: tube.length, left: tube.length }]
    } else {
      @pieces == old @pieces
    }
  }

  at = @position_of(note)
  if not @tubes[at].is_sawn() { fail Refusal.out_of_date }

  length = @tubes[at].length
  if @pieces.size < most_pieces { @pieces.push(Piece { whole: length, left: length }) }
  first = @plan.tubes[at]
  @tubes[at] = Tube { note, length: first.length, pitch: first.pitch, stage: :needs_pipe }
  if @sizing is some(sizing) {
    @tubes[at] = @tubes[at].resized(sizing.reading, @plan.pipe.test_piece)
  }

  @tubes = replan(@tubes, @pieces, @plan.pipe)
}

pub fn Progress.add_piece(edit self, length: PieceLength) {
  claim succeeds == (old @pieces.size < 12)
  claim if succeeds {
    @pieces == old @pieces + [Piece { whole: length, left: length }]
  }

  if @pieces.size >= most_pieces { fail Refusal.no_room }

  @pieces.push(Piece { whole: length, left: length })
  @tubes = replan(@tubes, @pieces, @plan.pipe)
}

fn needs_of(tubes: [Tube], pipe: Pipe) -> List<Size> {
  claim result.size == tubes.size
  claim every i, tube in tubes {
    result[i]
      == (if tube.stage is :sawn(..) { 0 } else { tube.length + pipe.allowance + pipe.kerf })
  }

  tubes.map(tube => Size(if tube.is_sawn() { 0 } else { tube.length + pipe.allowance + pipe.kerf }))
}

// Only an unsawn tube's place has changed, and it's in a piece that she has.
spec fn Tube.is_replanned(self, before: Tube, piece_count: Int) -> Bool {
  self == Tube { ..before, stage: @stage }
    and (if before.is_sawn() { @stage == before.stage } else { not @is_sawn() })
    and (if @stage is :planned(at) { 0 <= at < piece_count })
}

fn replan(tubes: [Tube], pieces: [Piece], pipe: Pipe) -> List<Tube> {
  require every tube in tubes { tube.length > 0 }
  claim result.size == tubes.size
  claim every i, tube in tubes { result[i].is_replanned(tube, pieces.size) }
  claim every at, piece in pieces { planned_from(result, at, pipe) <= piece.left }
  claim if any tube in result { tube.stage == :needs_pipe } {
    every cuts: List<packing.Cut> { not cuts_all(cuts, result, pieces, pipe) }
  }

  needs = needs_of(tubes, pipe)
  before = List.filled_by(tubes.size, i => match tubes[i].stage {
    :planned(piece) => packing.Cut { length: needs[i], piece }
    else => packing.Cut { length: 0, piece: 0 }
  })

  stock = pieces.map(piece => piece.left)
  cuts = placing.place(needs, before, stock)
  prove every way: List<packing.Cut> {
    if cuts_all(way, tubes, pieces, pipe) { packing.is_packing(way, needs, stock) }
  }

  var planned = List<Tube>()
  for i, cut in cuts {
    // The tubes take from each piece just what the cuts do.
    invariant every at in 0..pieces.size {
      planned_from(planned, at, pipe) == packing.taken_from(cuts[..i], at)
    }

    stage: Stage = if tubes[i].is_sawn() {
      tubes[i].stage
    } else if cut.length > 0 {
      :planned(cut.piece)
    } else {
      :needs_pipe
    }

    planned.push(Tube { ..tubes[i], stage })
  }

  planned
}
