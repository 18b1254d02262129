// Arranges a plan's tubes in a ring around the striker. Sizes are whole millimeters, and each drop
// is measured down from the underside of the top disc.
import ./progress { Progress }
import ./tube { Tube }
import ./vector { Vector }

// The longest tube hangs this far below the disc, and the sail this far below that tube.
const headroom = 60
const sail_clearance = 70

pub type Diameter = Int where 5 <= it <= 100

// Tubes are numbered from 1, lowest note first, and seats from 0, clockwise as seen from above.
// `top` is the drop to the tube's upper end, and `hole` is measured from that end.
pub data HungTube { key number: Int, tube: Tube, seat: Int, top: Int, hole: Int }

// The ring is the circle through the tubes' centers. `swing` is the gap from striker to tube.
pub data Ring { tube_diameter: Int, radius: Int, swing: Int }

pub data Hanging { tubes: List<HungTube>, ring: Ring, striker_drop: Int, sail_drop: Int }

pub fn HungTube.cord(self) -> Int { @top + @hole }

pub fn HungTube.bottom(self) -> Int { @top + @tube.length }

pub fn Ring.striker_diameter(self) -> Int { 2 * (@radius - @swing) - @tube_diameter }

pub fn Ring.disc_diameter(self) -> Int { 2 * @radius + @tube_diameter + 30 }

pub fn Hanging.sail_height(self) -> Int { 60 + @sail_drop / 10 }

pub fn Hanging.height(self) -> Int { @sail_drop + @sail_height() }

pub fn Hanging.turn_of(self, hung: HungTube) -> F64 { F64(hung.seat) / F64(@tubes.size) }

// Where a tube rests, as seen from above.
pub fn Hanging.place_of(self, hung: HungTube) -> Vector {
  vector.at_turn(@turn_of(hung)) * F64(@ring.radius)
}

// The tubes' middles are level. The striker is a little lower, since a tube that's struck dead
// center loses its first overtone.
pub fn hang(work: Progress, diameter: Diameter) -> Hanging {
  claim result.tubes.map(hung => hung.tube) == work.tubes
  claim every i, hung in result.tubes { hung.number == i + 1 }

  // Each hole is within half a millimeter of 22.4% of its tube.
  claim every hung in result.tubes { (1000 * hung.hole - 224 * hung.tube.length).abs() <= 500 }

  // Every tube clears the disc and the sail, and the striker meets it below its hole.
  claim every hung in result.tubes {
    headroom <= hung.top < hung.cord() < result.striker_drop < hung.bottom() < result.sail_drop
  }

  // This says it without the code's `headroom`, `cord` or `bottom`, where a slip could hide.
  claim every hung in result.tubes {
    0 < hung.top
      and hung.top + hung.hole
        < result.striker_drop
        < hung.top + hung.tube.length
        < result.sail_drop
  }

  lengths = work.tubes.map(tube => tube.length)
  longest = lengths.max() else panic("a plan has tubes")
  shortest = lengths.min() else panic("a plan has tubes")
  middle = headroom + longest / 2
  seats = balanced_seats(lengths)
  var tubes = List<HungTube>()
  for i, tube in work.tubes {
    top = middle - tube.length / 2
    tubes.push(HungTube { number: i + 1, tube, seat: seats[i], top, hole: node_of(tube.length) })
  }

  Hanging {
    tubes,
    ring: ring_for(tubes.size, diameter),
    striker_drop: middle + shortest / 10,
    sail_drop: headroom + longest + sail_clearance,
  }
}

// A ringing tube is still at 22.4% of its length, so a cord there doesn't damp it.
fn node_of(length: Int) -> Int { (length * 224 + 500) / 1000 }

// The smallest ring whose tubes have room to sway, and whose striker can't slip out between them.
fn ring_for(count: Int, tube_diameter: Diameter) -> Ring {
  var ring = Ring { tube_diameter, radius: tube_diameter, swing: 6 + tube_diameter / 4 }
  loop {
    gap = ring.spacing(count) - F64(tube_diameter)
    if F64(3 * ring.swing) <= gap <= F64(ring.striker_diameter() - 3) { return ring }
    ring.radius += 1
  }
}

// The straight distance between the centers of two neighbors.
pub fn Ring.spacing(self, count: Int) -> F64 {
  (vector.at_turn(1.0 / F64(count)) - vector.at_turn(0.0)).length() * F64(@radius)
}

// Gives each tube a seat, so that the disc hangs as level as it can. A tube's weight is in
// proportion to its length. The first tube keeps seat 0, and every order of the others is tried.
fn balanced_seats(lengths: [Int]) -> List<Int> {
  places = List.filled_by(lengths.size, seat => vector.at_turn(F64(seat) / F64(lengths.size)))
  var seats = List.filled_by(lengths.size, seat => Int(seat))
  var best = copy seats, least = lean(lengths, seats, places)
  while next_order(edit seats[1..]) {
    // The margin keeps a rounding error from choosing between an order and its mirror image.
    leaning = lean(lengths, seats, places)
    if leaning < least - 0.001 { (best, least) = (copy seats, leaning) }
  }

  best
}

fn lean(lengths: [Int], seats: [Int], places: [Vector]) -> F64 {
  var total = Vector {}
  for i, length in lengths { total += places[seats[i]] * F64(length) }
  total.length()
}

// Steps to the next order in the dictionary, or returns false after the last.
fn next_order(edit items: [Int]) -> Bool {
  var pivot = items.size - 2
  while pivot >= 0 and items[pivot] > items[pivot + 1] { pivot -= 1 }
  if pivot < 0 { return false }

  var larger = items.size - 1
  while items[larger] < items[pivot] { larger -= 1 }
  items.swap(pivot, larger)
  items[pivot + 1..].reverse()
  true
}
