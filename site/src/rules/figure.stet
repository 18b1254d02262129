// The chime as the garden shows it, in the picture's units. It grows smoothly into each new plan.
import ./hanging { Hanging }

const tallest = 560.0
const widest_ring = 120.0

// A chime of this many millimeters fills the picture. A smaller one is seen from a little closer.
const full_height = 1300.0

// A real chime is so slim that its tubes hide each other, so the picture spreads them out.
const spread = 2.3

pub data Frame {
  radius: F64 = 0.0,
  tube_width: F64 = 0.0,
  striker_radius: F64 = 0.0,
  striker_drop: F64 = 0.0,
  sail_drop: F64 = 0.0,
  sail_height: F64 = 0.0,
}

pub Frame is vector

// `turn` is the way around the ring, from 0 to 1. `glow` fades to 0 after a strike.
pub data Rod { turn: F64, top: F64, length: F64, glow: F64 = 0.0 }
pub Rod is vector

// The rods are in the order of the plan's tubes.
pub data Figure { frame: Frame = Frame {}, rods: List<Rod> = [] }

pub fn of_chime(chime: Hanging) -> Figure {
  height = F64(chime.height())
  down = tallest * min(height / full_height, 1.0).sqrt() / height
  across = min(down * spread, widest_ring / F64(chime.ring.radius))
  tube_width = 0.7 * across * F64(chime.ring.tube_diameter)
  frame = Frame {
    radius: across * F64(chime.ring.radius),
    tube_width,
    striker_radius: across * F64(chime.ring.radius - chime.ring.swing) - tube_width / 2.0,
    striker_drop: down * F64(chime.striker_drop),
    sail_drop: down * F64(chime.sail_drop),
    sail_height: down * F64(chime.sail_height()),
  }

  rods = chime.tubes.map(hung => Rod {
    turn: chime.turn_of(hung),
    top: down * F64(hung.top),
    length: down * F64(hung.tube.length),
  })

  Figure { frame, rods }
}

// The gap between the striker and a tube, which is the unit that a Sway moves them in.
pub fn Frame.swing(self) -> F64 { @radius - @striker_radius - @tube_width / 2.0 }

pub fn Figure.grow_toward(edit self, target: Figure, seconds: F64) {
  share = 1.0 - (-9.0 * seconds).exp()
  @frame += (target.frame - @frame) * share
  @rods.truncate(target.rods.size)
  for i, goal in target.rods {
    if i == @rods.size { @rods.push(Rod { ..goal, length: 0.0 }) }
    rod = @rods[i]
    @rods[i] = Rod { ..rod + (goal - rod) * share, glow: max(rod.glow - 0.6 * seconds, 0.0) }
  }
}

pub fn Figure.light(edit self, index: Int) {
  if edit @rods.get(index) is some(rod) { rod.glow = 1.0 }
}
