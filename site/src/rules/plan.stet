// Grows a set of tubes that can be cut from the pipe at hand.
import ./music { Interval, Mood, Scale, TubeCount, fewest_tubes }
import ./packing
import ./pitch { Millihertz, Note, TestPiece }

// A set goes no higher than the top of a piano, and has no tube too short to drill and hang.
pub const highest_note = 108
pub const shortest_tube = 80

pub type Root = Int where 0 <= it <= highest_note
pub type Kerf = Int where 0 <= it <= 20
pub type Allowance = Int where 0 <= it <= 20

// All lengths are in millimeters. The kerf is what the saw takes at each cut, and the allowance is
// how much too long each tube is sawn, to be trimmed.
pub data Pipe { test_piece: TestPiece, stock: List<Size>, kerf: Kerf, allowance: Allowance = 0 }

// What the dials ask for. The root is the lowest note.
pub data Wish { scale: Scale, mood: Mood, root: Root, count: TubeCount }

// `piece` is a position in the stock. `length` is the finished length, and `pitch` is a little off
// the note, since that's rounded.
pub data Tube { note: Note, length: Int, pitch: Millihertz, piece: Int }

pub type Plan { pub readonly pipe: Pipe, pub readonly root: Root, pub readonly tubes: List<Tube> }
  claim fewest_tubes <= @tubes.size <= music.most_tubes
  // Every tube comes from a piece of stock, and the tubes and their saw losses never exceed it.
  claim every tube in @tubes {
    tube.length >= shortest_tube and 0 <= tube.piece < @pipe.stock.size
  }
  claim every piece, whole in @pipe.stock {
    @tubes.sum(tube => if tube.piece == piece {
      tube.length + @pipe.allowance + @pipe.kerf
    } else {
      0
    }) <= whole
  }
  // A tube's pitch comes from its rounded length.
  claim every tube in @tubes { tube.pitch == @pipe.test_piece.pitch_at(tube.length) }

// Whether there's any way at all to cut the set that has this many tubes and this root.
pub spec fn fits(pipe: Pipe, wish: Wish, count: TubeCount, root: Root) -> Bool {
  pipe.can_cut(root, music.intervals(wish.scale, wish.mood, count))
}

spec fn Pipe.can_cut(self, root: Root, intervals: [Interval]) -> Bool {
  @can_sound(root, intervals) and packing.can_pack(@needs(root, intervals), @stock)
}

pub fn grow(pipe: Pipe, wish: Wish) -> Plan? {
  spec kept = result?.tubes.size else 0
  claim if result is some(plan) {
    kept <= wish.count
      and plan.root >= wish.root
      and plan.is_set(pipe, music.intervals(wish.scale, wish.mood, plan.tubes.size))
  }

  // A note is dropped only if no larger set fits, however much higher it's moved.
  claim every count in fewest_tubes..=wish.count {
    every root in wish.root..=highest_note {
      if count > kept { not fits(pipe, wish, count, root) }
    }
  }

  // The set is moved no higher than it has to be.
  claim if result is some(plan) {
    every root in wish.root..plan.root { not fits(pipe, wish, plan.tubes.size, root) }
  }

  for count in reverse fewest_tubes..=wish.count {
    invariant every larger in count + 1..=wish.count {
      every root in wish.root..=highest_note { not fits(pipe, wish, larger, root) }
    }

    intervals = music.intervals(wish.scale, wish.mood, count)
    for root in wish.root..=highest_note {
      invariant every lower in wish.root..root { not fits(pipe, wish, count, lower) }

      if pipe.cut(root, intervals) is some(plan) { return plan }
    }
  }

  none
}

// The plan is for this pipe, and has a tube of the right length for each of these intervals.
pub spec fn Plan.is_set(self, pipe: Pipe, intervals: [Interval]) -> Bool {
  @pipe == pipe and @tubes.size == intervals.size and every i, tube in @tubes {
    tube.note == @root + intervals[i] and tube.length == pipe.length_of(tube.note)
  }
}

fn Pipe.cut(self, root: Root, intervals: [Interval]) -> Plan? {
  require fewest_tubes <= intervals.size <= music.most_tubes
  claim if result is some(plan) { plan.root == root and plan.is_set(self, intervals) }
  claim if result is none { not @can_cut(root, intervals) }

  if not @can_sound(root, intervals) { return none }
  cuts = try packing.pack(@needs(root, intervals), @stock)
  var tubes = List<Tube>()
  for i, cut in cuts {
    invariant tubes.size == i

    // Each tube so far is its note's, and comes from the piece that the packing chose.
    invariant every j, tube in tubes {
      tube.note == root + intervals[j]
        and tube.length == @length_of(tube.note)
        and tube.piece == cuts[j].piece
        and tube.pitch == @test_piece.pitch_at(tube.length)
    }

    // The tubes take from each piece just what the packing does.
    invariant every piece in 0..@stock.size {
      tubes.sum(tube => if tube.piece == piece { tube.length + @allowance + @kerf } else { 0 })
        == packing.taken_from(cuts[..i], piece)
    }

    note = root + intervals[i]
    length = @length_of(note)
    tubes.push(Tube { note, length, pitch: @test_piece.pitch_at(length), piece: cut.piece })
  }

  Plan { pipe: self, root, tubes }
}

// The claims above call the next three functions, so each has its own, which fixes its answer.
pub fn Pipe.length_of(self, note: Note) -> Size {
  claim @test_piece.is_nearest_length(result, pitch.of_note(note))

  @test_piece.length_for(pitch.of_note(note))
}

pub fn Pipe.can_sound(self, root: Root, intervals: [Interval]) -> Bool {
  // Only a note above C8 or a tube under 80 mm rules a set out.
  claim result == not any step in intervals { root + step > 108 or @length_of(root + step) < 80 }

  intervals.all(step => root + step <= highest_note and @length_of(root + step) >= shortest_tube)
}

// Each tube is charged one cut, even if it ends where its piece does.
pub fn Pipe.needs(self, root: Root, intervals: [Interval]) -> List<Size> {
  claim result.size == intervals.size
  claim every i, need in result { need - @length_of(root + intervals[i]) == @allowance + @kerf }

  intervals.map(step => @length_of(root + step) + @allowance + @kerf)
}
