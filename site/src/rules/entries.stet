// Carries out each of the six entries that she can make at the saw, or refuses it.
part of progress

// `out_of_date` is an entry about a tube or a piece that isn't as the entry supposes, which could
// come from another tab or a damaged job.
pub type Refusal =
  | too_short
  | more_than_piece(piece: Int, left: Int)
  | more_than_tube(length: Int)
  | far_off(predicted: Millihertz)
  | no_room
  | out_of_date

pub fn Progress.saw(edit self, note: Note, piece: Int, length: Int) {
  claim succeeds
    == (old @tube_for(note) is some(tube)
      and not tube.is_sawn()
      and 0 <= piece < old @pieces.size
      and 80 <= length <= old @pieces[piece].left - @plan.pipe.kerf)
  claim if succeeds {
    @pieces.size == old @pieces.size and every i, before in old @pieces {
      @pieces[i].left == before.left - (if i == piece { length + @plan.pipe.kerf } else { 0 })
    }
  }

  claim if succeeds {
    @tube_for(note)?.length == length and @tube_for(note)?.stage == Stage.sawn(piece)
  }

  // It goes by the measurement in use, so at its finished length it rings just as she heard it.
  claim if succeeds and old @tube_for(note) is some(before) and @tube_for(note) is some(after) {
    after.basis == @basis_in_use() and (length != before.length or after.pitch == before.pitch)
  }

  at = @position_of(note)
  if @tubes[at].is_sawn() or not (0 <= piece < @pieces.size) { fail Refusal.out_of_date }
  if length < shortest_tube { fail Refusal.too_short }
  (left, kerf) = (@pieces[piece].left, @plan.pipe.kerf)
  if length > left - kerf { fail Refusal.more_than_piece(piece, left) }

  @pieces[piece].cuts.push(Sawn { note, length })
  @pieces[piece].left = left - length - kerf
  sawn = rung(Tube { ..@tubes[at], length, stage: :sawn(piece) }, @plan.pipe.test_piece)
  proof rings_alike(@tubes[at], sawn, @plan.pipe.test_piece)
  @tubes[at] = sawn
  @tubes = replan(@tubes, @pieces, @plan.pipe)
}

// A likely overtone is judged by the original test piece, so that readings can't creep toward one.
pub fn Progress.measure(edit self, note: Note, hertz: Hundredths) {
  claim succeeds
    == (old @tube_for(note) is some(tube)
      and tube.is_sawn()
      and @plan.pipe.test_piece.is_near(hertz, tube.length))
  claim @pieces == old @pieces and @tube_for(note)?.length == old @tube_for(note)?.length
  claim if succeeds { @tube_for(note)?.pitch == 10 * hertz.units }
  claim if succeeds and @tube_for(note) is some(tube) {
    tube.is_sawn() and tube.basis == :own(Reading { length: tube.length, hertz })
  }

  at = @position_of(note)
  if not @tubes[at].is_sawn() { fail Refusal.out_of_date }
  (length, test_piece) = (@tubes[at].length, @plan.pipe.test_piece)
  if not test_piece.is_near(hertz, length) { fail Refusal.far_off(test_piece.pitch_at(length)) }

  @tubes[at] = rung(Tube { ..@tubes[at], basis: :own(Reading { length, hertz }) }, test_piece)
}

pub fn Progress.size_from(edit self, note: Note) {
  claim succeeds == (old @tube_for(note) is some(tube) and tube.is_sawn() and tube.basis is :own(_))
  claim @pieces == old @pieces
  claim if old @tube_for(note)?.basis is some(:own(reading)) { @sizing == Sizing { note, reading } }

  :own(reading) = @tubes[@position_of(note)].basis else fail Refusal.out_of_date

  @sizing = Sizing { note, reading }
  test_piece = @plan.pipe.test_piece
  resized =
    @tubes.map(tube => if tube.is_sawn() { tube } else { tube.resized(reading, test_piece) })
  @tubes = replan(resized, @pieces, @plan.pipe)
}

pub fn Progress.trim(edit self, note: Note, length: Int) {
  claim succeeds
    == (old @tube_for(note) is some(tube) and tube.is_sawn() and 80 <= length <= tube.length)
  claim @pieces == old @pieces and @tube_for(note)?.stage == old @tube_for(note)?.stage
  claim @tube_for(note)?.basis == old @tube_for(note)?.basis
  claim if succeeds { @tube_for(note)?.length == length }

  at = @position_of(note)
  if not @tubes[at].is_sawn() { fail Refusal.out_of_date }
  if length < shortest_tube { fail Refusal.too_short }
  if length > @tubes[at].length { fail Refusal.more_than_tube(@tubes[at].length) }

  @tubes[at] = rung(Tube { ..@tubes[at], length }, @plan.pipe.test_piece)
}

// With no room for another piece, the tube is thrown away.
pub fn Progress.scrap(edit self, note: Note) {
  claim succeeds == (old @tube_for(note) is some(tube) and tube.is_sawn())
  claim if succeeds and old @tube_for(note) is some(tube) {
    if old @pieces.size < 12 {
      @pieces == old @pieces + [Piece { whole: tube.length, left: tube.length }]
    } else {
      @pieces == old @pieces
    }
  }

  at = @position_of(note)
  if not @tubes[at].is_sawn() { fail Refusal.out_of_date }

  length = @tubes[at].length
  if @pieces.size < most_pieces { @pieces.push(Piece { whole: length, left: length }) }
  first = @plan.tubes[at]
  @tubes[at] = Tube { note, length: first.length, pitch: first.pitch, stage: :needs_pipe }
  if @sizing is some(sizing) {
    @tubes[at] = @tubes[at].resized(sizing.reading, @plan.pipe.test_piece)
  }

  @tubes = replan(@tubes, @pieces, @plan.pipe)
}

pub fn Progress.add_piece(edit self, length: PieceLength) {
  claim succeeds == (old @pieces.size < 12)
  claim if succeeds {
    @pieces == old @pieces + [Piece { whole: length, left: length }]
  }

  if @pieces.size >= most_pieces { fail Refusal.no_room }

  @pieces.push(Piece { whole: length, left: length })
  @tubes = replan(@tubes, @pieces, @plan.pipe)
}

fn Progress.position_of(self, note: Note) -> Int {
  @tubes.find_where(tube => tube.note == note) else fail Refusal.out_of_date
}

// What an entry about a note finds. A set's notes are all different.
spec fn Progress.tube_for(self, note: Note) -> Tube? {
  @tubes.find_where(tube => tube.note == note).map(at => @tubes[at])
}
