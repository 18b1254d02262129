// Works out how much more pipe a set would need, to be cut just as it's dialed.
import ./design { PieceLength, longest_piece }
import ./music
import ./packing
import ./plan { Pipe, Wish }

// The shortest single piece that would make a set fit, or none if no piece would.
pub fn missing_piece(pipe: Pipe, wish: Wish) -> PieceLength? {
  intervals = music.intervals(wish.scale, wish.mood, wish.count)
  if not pipe.can_sound(wish.root, intervals) { return none }
  needs = pipe.needs(wish.root, intervals)
  if not is_enough(needs, pipe.stock, longest_piece) { return none }

  var too_short = 0, enough = longest_piece
  while enough - too_short > 1 {
    length = (too_short + enough) / 2
    if is_enough(needs, pipe.stock, length) { enough = length } else { too_short = length }
  }

  enough
}

fn is_enough(needs: [Size], stock: [Size], extra: Size) -> Bool {
  packing.pack(needs, [extra] + stock) is not none
}
