// All that a person enters or dials. Everything else on the page is worked out from it.
import json { Json }
import ./hanging { Diameter }
import ./job { Entry, Job }
import ./music { Mood, Scale, TubeCount }
import ./pitch { Reading, TestHertz, TestLength }
import ./plan { Allowance, Kerf, Pipe, Plan, Root, Wish }
import ./progress { Progress, Refusal }
import ./tone { Metal }

pub const most_pieces = 12
pub const longest_piece = 12_000
pub const largest_size = 36

// The smallest chime starts on C6, or as low as C4 if the pipe is so thin that it has to.
const highest_start = 84
const lowest_start = 60

pub type PieceLength = Int where 1 <= it <= longest_piece

pub type Stock = List<PieceLength> where it.size <= most_pieces

// Each step in size is a semitone lower.
pub type ChimeSize = Int where 0 <= it <= largest_size

// The defaults are the sample, which is 25 mm aluminum tube. `stock` has to stay first, since
// salvage.stet finds each design in a damaged list by that name.
pub data Design {
  stock: Stock = [1800, 1200, 900],
  test_length: TestLength = 400,
  test_hertz: TestHertz = 942.00,
  kerf: Kerf = 2,
  allowance: Allowance = 0,
  diameter: Diameter = 25,
  metal: Metal = :aluminum,
  scale: Scale = :major_pentatonic,
  mood: Mood = :serene,
  size: ChimeSize = 19,
  count: TubeCount = 6,
  job: Job? = none,
}

// A job that's none is written too, so that one whose name is damaged can be missed.
pub Design is Json { writes_null = true }

// The plan that the page shows and plays, with its rules stated in the figures that she entered.
pub fn Design.grow(self) -> Plan? {
  spec tubes = result?.tubes else []

  // She never needs a piece that she hasn't got, or runs out of one before its last cut.
  claim every tube in tubes { tube.length > 0 and 0 <= tube.piece < @stock.size }
  claim every piece, whole in @stock {
    tubes.sum(tube => if tube.piece == piece { tube.length + @allowance + @kerf } else { 0 })
      <= whole
  }

  // Pitch times length squared is what she measured, to within a thousandth of a hertz.
  spec measured = 10 * @test_hertz.units * @test_length * @test_length
  claim every tube in tubes {
    tube.pitch * (tube.length * tube.length)
      <= measured
      < (tube.pitch + 1) * (tube.length * tube.length)
  }

  // She never gets fewer tubes than she could cut, at the dialed size or any smaller one.
  claim every count in music.fewest_tubes..=@count {
    every root in @wish().root..=plan.highest_note {
      if plan.fits(@pipe(), @wish(), count, root) { tubes.size >= count }
    }
  }

  // They're the notes of her scale and mood, moved no higher than they have to be.
  claim if result is some(grown) {
    grown.is_set(@pipe(), music.intervals(@scale, @mood, grown.tubes.size))
      and grown.tubes.size <= @count
      and grown.root >= @wish().root
      and every root in @wish().root..grown.root {
        not plan.fits(@pipe(), @wish(), grown.tubes.size, root)
      }
  }

  // The tests try every note's pitch and every set's notes, which is all that could panic in these.
  claim never panics except [pitch.of_note, Pipe.length_of, music.nearest_free, "deep recursion"]
  claim terminates

  plan.grow(@pipe(), @wish())
}

// The plan, as far as it's been cut. This is none if there's no plan, or the job is impossible.
pub fn Design.progress(self) -> Progress? {
  claim if result is some(work) { @grow() == some(work.plan) }
  claim if @job is none { (result is none) == (@grow() is none) }

  grown = try @grow()
  if @job is some(job) { job.replay(grown) } else { Progress(grown) }
}

pub fn Design.is_possible(self) -> Bool { @job is none or @progress() is not none }

// Takes the figures of a changed design, apart from those that a job locks.
pub fn Design.adjust(edit self, changed: Design) {
  claim if old @job is none { self == changed }
  claim if old @job is not none {
    self == Design { ..old self, metal: changed.metal, diameter: changed.diameter }
  }

  if @job is none {
    self = changed
  } else {
    (@metal, @diameter) = (changed.metal, changed.diameter)
  }
}

pub fn Design.start_cutting(edit self) {
  if @job is none { @job = @grow().map(grown => Job(grown)) }
}

pub fn Design.enter(edit self, entry: Entry) {
  claim self == Design { ..old self, job: @job }
  claim if fails { self == old self }

  var work = @progress() else fail Refusal.out_of_date
  edit job = @job else fail Refusal.out_of_date
  entry.apply(edit work)
  job.entries.push(entry)
}

// A thirteenth piece, which the page doesn't offer, is ignored.
pub fn Design.add_piece(edit self, length: PieceLength) {
  if @job is not none {
    @enter(:added(length)) catch _ { return }
  } else if @stock.size < most_pieces {
    @stock.push(length)
  }
}

pub fn Design.undo(edit self) {
  if edit @job is some(job) { _ = job.entries.pop() }
}

// The design that she goes back to the dials with. If nothing was sawn, its pieces keep their
// letters.
pub fn Design.after_job(self, with_tubes: Bool) -> Design {
  claim result == Design { ..self, stock: result.stock, job: none }

  work = @progress() else return Design { ..self, job: none }
  listed = Stock(work.pieces.map(piece => PieceLength(piece.whole)))
  Design {
    ..self,
    stock: if work.has_cuts() { work.leftovers(with_tubes) } else { listed },
    job: none,
  }
}

pub fn Design.pipe(self) -> Pipe {
  claim result.kerf == @kerf and result.allowance == @allowance
  claim result.test_piece.length == @test_length and result.test_piece.hertz == @test_hertz
  claim result.stock.size == @stock.size
  claim every piece, whole in @stock { result.stock[piece] == whole }

  test_piece = Reading { length: @test_length, hertz: @test_hertz }
  Pipe { test_piece, stock: @stock.map(length => Size(length)), kerf: @kerf, allowance: @allowance }
}

pub fn Design.wish(self) -> Wish {
  claim result.scale == @scale and result.mood == @mood and result.count == @count
  claim result.root + @size == smallest_root(@pipe())

  Wish { scale: @scale, mood: @mood, root: smallest_root(@pipe()) - @size, count: @count }
}

fn smallest_root(pipe: Pipe) -> Root {
  // It's the highest note from C4 to C6 that leaves 80 mm for the top tube of the widest set.
  claim 60 <= result <= 84
  claim result == 60 or pipe.length_of(result + music.widest_interval) >= 80
  claim every root in result + 1..=84 { pipe.length_of(root + music.widest_interval) < 80 }

  for root in reverse lowest_start..=highest_start {
    if pipe.length_of(root + music.widest_interval) >= plan.shortest_tube { return root }
  }

  lowest_start
}
