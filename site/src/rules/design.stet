// All that a person enters or dials. Everything else on the page is worked out from it.
import json { Json }
import ./hanging { Diameter }
import ./music { Mood, Scale, TubeCount }
import ./pitch { TestHertz, TestLength, TestPiece }
import ./plan { Kerf, Pipe, Root, Wish }
import ./tone { Metal }

pub const most_pieces = 12
pub const longest_piece = 12_000
pub const largest_size = 36

// The smallest chime starts on C6, or as low as C4 if the pipe is so thin that it has to.
const highest_start = 84
const lowest_start = 60

pub type PieceLength = Int where 1 <= it <= longest_piece

pub type Stock = List<PieceLength> where it.size <= most_pieces

// Each step in size is a semitone lower.
pub type ChimeSize = Int where 0 <= it <= largest_size

// The defaults are for 25 mm aluminum tube.
pub data Design {
  stock: Stock = [1800, 1200, 900],
  test_length: TestLength = 400,
  test_hertz: TestHertz = 942.00,
  kerf: Kerf = 2,
  diameter: Diameter = 25,
  metal: Metal = :aluminum,
  scale: Scale = :major_pentatonic,
  mood: Mood = :serene,
  size: ChimeSize = 19,
  count: TubeCount = 6,
}

pub Design is Json

pub fn Design.pipe(self) -> Pipe {
  test_piece = TestPiece { length: @test_length, hertz: @test_hertz }
  Pipe { test_piece, stock: @stock.map(length => Size(length)), kerf: @kerf }
}

pub fn Design.wish(self) -> Wish {
  Wish { scale: @scale, mood: @mood, root: smallest_root(@pipe()) - @size, count: @count }
}

fn smallest_root(pipe: Pipe) -> Root {
  for root in reverse lowest_start..=highest_start {
    if pipe.length_of(root + music.widest_interval) >= plan.shortest_tube { return root }
  }

  lowest_start
}
