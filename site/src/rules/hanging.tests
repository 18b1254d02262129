import ./design
import ./music
import ./pitch { Reading }
import ./plan

fn fanfare() -> Hanging {
  pipe = plan.Pipe { test_piece: Reading { length: 400, hertz: 880.00 }, stock: [2000], kerf: 2 }
  wish = plan.Wish { scale: :major, mood: :radiant, root: 69, count: 4 }
  hang(Progress(plan.grow(pipe, wish) else panic("it fits")), 20)
}

test "tubes of 566, 504, 462 and 400 mm hang from their nodes, with their middles level" {
  chime = fanfare()
  expect chime.tubes.map(hung => hung.hole) == [127, 113, 103, 90]
  expect chime.tubes.map(hung => hung.top) == [60, 91, 112, 143]
  expect (chime.striker_drop, chime.sail_drop) == (383, 696)
}

test "the two heaviest of four tubes face each other" {
  expect fanfare().tubes.map(hung => hung.seat) == [0, 2, 1, 3]
}

test "a perfect balance is found where there is one" {
  lengths = [600, 500, 400, 300, 200, 100]
  places = List.filled_by(6, seat => vector.at_turn(F64(seat) / 6.0))
  expect lean(lengths, balanced_seats(lengths), places) < 0.001
}

test "every tube gets a seat of its own" (lengths: [u8; 5]) {
  expect balanced_seats(lengths.map(length => Int(length))).sorted() == [0, 1, 2, 3, 4]
}

test "any design's plan can be hung, with a tube in every seat" (chosen: design.Design) {
  chime = hang(Progress(chosen.grow() else return), chosen.diameter)
  seats = chime.tubes.map(hung => hung.seat)
  expect seats.sorted() == List.filled_by(seats.size, seat => Int(seat))
}

// How far off center the weight is, with tubes of these lengths in order around the ring.
fn off_center(around: [Int]) -> F64 {
  var x = 0.0, y = 0.0
  for seat, length in around {
    angle = (360.0 * F64(seat) / F64(around.size)).to_radians()
    x += F64(length) * angle.cos()
    y += F64(length) * angle.sin()
  }

  x.hypot(y)
}

fn least_off_center(seated: [Int], waiting: [Int]) -> F64 {
  leans = List.filled_by(waiting.size, i => {
    least_off_center(seated + [waiting[i]], waiting[..i] + waiting[i + 1..])
  })

  leans.min() else off_center(seated)
}

test "a chime of any size fills every seat, and no other order would balance it better" {
  chosen = design.Design { stock: [12_000], mood: each(music.Mood.all), count: each(3..=8) }
  chime = hang(Progress(chosen.grow() else panic("it fits")), 25)
  around = chime.tubes.sorted_by(hung => hung.seat)
  expect around.map(hung => hung.seat) == List.filled_by(chosen.count, seat => Int(seat))
  lengths = around.map(hung => hung.tube.length)
  expect off_center(lengths) <= least_off_center([], lengths) + 0.001
}

test "in every ring, the tubes are apart and the striker can't pass between them" {
  for count in 3..=8 {
    for diameter in 5..=100 {
      ring = ring_for(count, diameter)
      gap = 2.0 * F64(ring.radius) * (180.0 / F64(count)).to_radians().sin() - F64(diameter)
      expect 20.0 < gap < F64(ring.striker_diameter())
      expect ring.striker_diameter() + diameter < 2 * ring.radius < ring.disc_diameter() - diameter
    }
  }
}
