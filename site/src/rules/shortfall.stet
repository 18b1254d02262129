// Works out how much more pipe a set would need, to be cut just as it's dialed.
import ./design { PieceLength, longest_piece }
import ./music { TubeCount }
import ./packing
import ./plan { Pipe, Wish }

// Whether the set with this many tubes has one that's too short to hang. Moving it higher only
// shortens that tube, so no amount of pipe would help.
pub fn is_too_small(pipe: Pipe, wish: Wish, count: TubeCount) -> Bool {
  intervals = music.intervals(wish.scale, wish.mood, count)
  intervals.any(step => pipe.length_of(wish.root + step) < plan.shortest_tube)
}

// Whether the dialed set could be cut with one more piece of this length.
spec fn would_do(pipe: Pipe, wish: Wish, extra: Size) -> Bool {
  intervals = music.intervals(wish.scale, wish.mood, wish.count)
  pipe.can_sound(wish.root, intervals)
    and packing.can_pack(pipe.needs(wish.root, intervals), [extra] + pipe.stock)
}

// The shortest single piece that would make a set fit, or none if no piece would.
pub fn missing_piece(pipe: Pipe, wish: Wish) -> PieceLength? {
  claim if result is some(length) {
    would_do(pipe, wish, length)
      and every shorter in 1..length { not would_do(pipe, wish, shorter) }
  }

  claim if result is none {
    every length: PieceLength { not would_do(pipe, wish, length) }
  }

  intervals = music.intervals(wish.scale, wish.mood, wish.count)
  if not pipe.can_sound(wish.root, intervals) { return none }
  shortest_extra(pipe.needs(wish.root, intervals), pipe.stock)
}

// The shortest single piece with which these could all be cut.
pub fn shortest_extra(needs: [Size], stock: [Size]) -> PieceLength? {
  claim if result is some(length) {
    packing.can_pack(needs, [Size(length)] + stock)
      and every shorter in 1..length { not packing.can_pack(needs, [Size(shorter)] + stock) }
  }

  claim if result is none {
    every length: PieceLength { not packing.can_pack(needs, [Size(length)] + stock) }
  }

  if not is_enough(needs, stock, longest_piece) { return none }

  var too_short = 0, enough = longest_piece
  while enough - too_short > 1 {
    length = (too_short + enough) / 2
    if is_enough(needs, stock, length) { enough = length } else { too_short = length }
  }

  enough
}

fn is_enough(needs: [Size], stock: [Size], extra: Size) -> Bool {
  claim result == packing.can_pack(needs, [extra] + stock)
  claim every shorter in 0..extra {
    if packing.can_pack(needs, [shorter] + stock) { result }
  }

  // Cuts that fit a shorter piece fit this one too.
  prove every shorter in 0..extra {
    every cuts: List<packing.Cut> {
      if packing.is_packing(cuts, needs, [shorter] + stock) {
        packing.is_packing(cuts, needs, [extra] + stock)
      }
    }
  }

  packing.pack(needs, [extra] + stock) is not none
}
