// Finds places for the tubes that are still to be sawn, in what's left of the stock. Each list has
// an item for every tube, from the lowest note up. A need of 0 is a tube that's already sawn, and a
// cut of 0 is one that has no place.
import ./packing { Cut, can_pack, is_packing, pack }

// `before` is where they were.
pub fn place(needs: [Size], before: [Cut], stock: [Size]) -> List<Cut> {
  require before.size == needs.size and stock.size > 0

  // Each tube gets all that it needs or nothing, and no piece gives more than it has.
  claim result.size == needs.size
  claim every i, cut in result {
    (cut.length == needs[i] or cut.length == 0) and 0 <= cut.piece < stock.size
  }

  claim every piece, whole in stock { packing.taken_from(result, piece) <= whole }

  // If all still fit where they were, they stay there, and if they can all be cut, they are.
  claim if is_packing(before, needs, stock) { result == before }
  claim if can_pack(needs, stock) { is_packing(result, needs, stock) }

  if gives(before, needs, stock) { return before }
  if arrange(needs, before, stock) is some(cuts) { return cuts }
  for kept in smaller_sets(needs) {
    some_needs = List.filled_by(needs.size, i => if kept[i] { needs[i] } else { 0 })
    if arrange(some_needs, before, stock) is some(cuts) { return cuts }
  }

  panic("the last set is empty, and needs no pipe")
}

// Every way to leave out some unsawn tubes. The largest sets come first, and of those that are
// equally large, the one with the lowest note that the other lacks.
fn smaller_sets(needs: [Size]) -> List<List<Bool>> {
  var sets: List<List<Bool>> = [[]]
  for need in needs {
    choices: List<Bool> = if need == 0 { [false] } else { [true, false] }
    sets = sets.flat_map(start => choices.map(is_kept => start + [is_kept]))
  }

  sets[1..].sorted_by(kept => kept.count(is_kept => not is_kept))
}

// Cuts all of these, and moves the tubes that still fit only if the rest won't go around them.
fn arrange(needs: [Size], before: [Cut], stock: [Size]) -> List<Cut>? {
  require before.size == needs.size
  claim if result is some(cuts) { is_packing(cuts, needs, stock) }
  claim if result is none { not can_pack(needs, stock) }

  if fit_around(needs, before, stock) is some(cuts) and gives(cuts, needs, stock) { return cuts }
  pack(needs, stock)
}

// Leaves each tube that still fits where it was, and packs the others into the offcuts.
fn fit_around(needs: [Size], before: [Cut], stock: [Size]) -> List<Cut>? {
  require before.size == needs.size

  var offcuts: List<Size> = stock, unplaced: List<Size> = needs
  for i, cut in before {
    if cut.length != needs[i] or cut.length > offcuts[cut.piece] { continue }
    offcuts[cut.piece] -= cut.length
    unplaced[i] = 0
  }

  added = try pack(unplaced, offcuts)
  List.filled_by(needs.size, i => if unplaced[i] < needs[i] { before[i] } else { added[i] })
}

fn gives(cuts: [Cut], needs: [Size], stock: [Size]) -> Bool {
  claim result == is_packing(cuts, needs, stock)

  if cuts.size != needs.size { return false }
  for i, cut in cuts {
    if cut.length != needs[i] or not (0 <= cut.piece < stock.size) { return false }
  }

  for piece, whole in stock {
    if cuts.sum(cut => if cut.piece == piece { Int(cut.length) } else { 0 }) > whole {
      return false
    }
  }

  true
}
