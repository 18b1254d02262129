// Decides which piece of stock each tube is cut from. The search is exact, since a set that a
// quicker method failed to pack would be moved higher for no reason.

// A cut takes a length of pipe from a piece. The length includes what the saw turns to dust.
pub data Cut { length: Size, piece: Int }

pub spec fn taken_from(cuts: [Cut], piece: Int) -> Int {
  cuts.sum(cut => if cut.piece == piece { cut.length } else { 0 })
}

// The cuts give these lengths, in order, and take no more from any piece than it has.
pub spec fn is_packing(cuts: [Cut], lengths: [Size], stock: [Size]) -> Bool {
  cuts.size == lengths.size
    and (every i, cut in cuts { cut.length == lengths[i] and 0 <= cut.piece < stock.size })
    and (every piece, whole in stock { taken_from(cuts, piece) <= whole })
}

pub spec fn can_pack(lengths: [Size], stock: [Size]) -> Bool {
  any cuts: List<Cut> { is_packing(cuts, lengths, stock) }
}

// This is quickest when the longest lengths come first, since it then meets dead ends early.
pub fn pack(lengths: [Size], stock: [Size]) -> List<Cut>? {
  claim if result is some(cuts) { is_packing(cuts, lengths, stock) }
  claim if result is none { not can_pack(lengths, stock) }

  length = lengths.first() else return some([])
  for piece, whole in stock {
    // No packing takes its first cut from a piece that's been tried.
    invariant every cuts: List<Cut> {
      if is_packing(cuts, lengths, stock) { cuts[0].piece >= piece }
    }

    if whole < length { continue }
    var left: List<Size> = stock
    left[piece] = whole - length
    prove every cuts: List<Cut> {
      if is_packing(cuts, lengths, stock) and (cuts[0].piece == piece or length == 0) {
        can_pack(lengths[1..], left)
      }
    } by {
      rest_is_packed(cuts, lengths, stock, left)
    }

    if pack(lengths[1..], left) is some(rest) { return [Cut { length, piece }] + rest }

    // A cut of nothing leaves the same stock whichever piece it's from.
    if length == 0 { break }
  }

  none
}

// After a packing's first cut, its other cuts pack the other lengths into what's left.
proof fn rest_is_packed(cuts: [Cut], lengths: [Size], stock: [Size], left: [Size]) {
  require cuts.size > 0 and is_packing(cuts, lengths, stock) and left.size == stock.size
  require every piece, whole in stock { left[piece] == whole - taken_from(cuts[..1], piece) }
  claim can_pack(lengths[1..], left)

  // This is the packing that the claim says there is.
  prove is_packing(cuts[1..], lengths[1..], left)
}
