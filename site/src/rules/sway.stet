// How the chime moves in the wind, as seen from above. The striker, the sail and each tube are
// pendulums. The unit of distance is the gap between the striker and a tube at rest.
import random
import ./vector { Vector }

pub table Breeze | label: Str | hint: Str          | force: F64 {
  still          | "Still"    | "play it by hand"  | 0.0
  faint          | "Faint"    | "a note at a time" | 0.22
  gentle         | "Gentle"   | "leaves rustle"    | 0.42
  fresh          | "Fresh"    | "branches sway"    | 0.68
  gusty          | "Gusty"    | "hold your hat"    | 1.0
}

const longest_step = 1.0 / 120.0
const eddy_seconds = 0.25
const top_speed = 16.0

// A touch that's slower than this makes no sound.
const softest_hit = 1.0

pub data Pendulum { offset: Vector = Vector {}, velocity: Vector = Vector {} }

// The strength is from 0 to 1.
pub data Strike { seat: Int, strength: F64 }

pub type Sway {
  pub readonly striker: Pendulum = Pendulum {},
  pub readonly sail: Pendulum = Pendulum {},
  pub readonly tubes: List<Pendulum> = [],
  seconds: F64 = 0.0,
  eddy: Vector = Vector {},
  rng: random.Rng,
}

pub fn Sway.new(seed: Int) -> Sway { Sway { rng: random.new(seed) } }

pub fn Sway.set_seats(edit self, count: Size) {
  @tubes = List.filled_by(count, seat => @tubes.get(seat) else Pendulum {})
}

// The wind now, from 0 to 1. Two slow waves that never line up make its gusts and lulls.
pub fn Sway.wind(self, breeze: Breeze) -> F64 {
  breeze.force * (0.6 + 0.25 * (@seconds * 0.43).sin() + 0.15 * (@seconds * 1.13).sin())
}

pub fn Sway.push_striker(edit self, push: Vector) {
  @striker.push(push)
  @sail.push(push)
}

pub fn Sway.push_tube(edit self, seat: Int) {
  push = @outward(seat) * 4.0
  @tubes[seat].push(push)
}

pub fn Sway.advance(edit self, seconds: F64, breeze: Breeze) -> List<Strike> {
  var strikes = List<Strike>()
  steps = (seconds / longest_step).ceil().to_int_clamped(1)
  for _ in 0..steps {
    @blow(seconds / F64(steps), breeze)
    for seat in 0..@tubes.size {
      speed = @collide(seat)
      if speed > softest_hit {
        strikes.push(Strike { seat, strength: min(speed / 9.0, 1.0) })
      }
    }
  }

  strikes
}

fn Sway.blow(edit self, seconds: F64, breeze: Breeze) {
  @seconds += seconds

  // The eddy wanders at random, and is drawn back toward nothing.
  jolt = Vector { x: @rng.normal(), y: @rng.normal() }
  @eddy += jolt * (2.0 * seconds / eddy_seconds).sqrt() - @eddy * (seconds / eddy_seconds)
  air = @eddy * @wind(breeze)

  @striker.swing(seconds, air * 38.0, 22.0, 0.7)
  @sail.swing(seconds, air * 22.0 + Vector { x: 9.0 * @wind(breeze) }, 8.0, 1.6)
  for edit tube in @tubes { tube.swing(seconds, air * 2.0, 26.0, 1.3) }
}

// Bounces the striker off a tube if they've met, and returns the speed at which they did. Each
// tube acts as one wall of a cage, so that the striker can't get out. It's twice as heavy.
fn Sway.collide(edit self, seat: Int) -> F64 {
  outward = @outward(seat)
  edit tube = @tubes[seat]
  overlap = (@striker.offset - tube.offset).dot(outward) - 1.0
  if overlap <= 0.0 { return 0.0 }

  speed = max((@striker.velocity - tube.velocity).dot(outward), 0.0)
  @striker.offset -= outward * overlap
  @striker.velocity -= outward * (1.16 * speed)
  tube.velocity += outward * (0.58 * speed)
  speed
}

fn Sway.outward(self, seat: Int) -> Vector { vector.at_turn(F64(seat) / F64(@tubes.size)) }

fn Pendulum.swing(edit self, seconds: F64, force: Vector, stiffness: F64, drag: F64) {
  @push((force - @offset * stiffness - @velocity * drag) * seconds)
  @offset += @velocity * seconds
}

fn Pendulum.push(edit self, push: Vector) {
  @velocity += push
  speed = @velocity.length()
  if speed > top_speed { @velocity = @velocity * (top_speed / speed) }
}
