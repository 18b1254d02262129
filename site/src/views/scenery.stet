// The sky, the hills and the branch. Their colors come from the mood, through scene.css.
import random
import ../rules/vector { Vector }

data Leaf { place: Vector, degrees: F64, size: F64 }

const stars = scatter(1, 70)
const motes = scatter(2, 14)
const leaves = grow_leaves()

// Points in a unit square, which are the same for every visitor.
fn scatter(seed: Int, count: Size) -> List<Vector> {
  var rng = random.new(seed)
  List.filled_by(count, _ => Vector { x: rng.float(), y: rng.float() })
}

// The leaves follow the branch, and leave a gap where the chime hangs.
fn grow_leaves() -> List<Leaf> {
  var rng = random.new(5), grown = List<Leaf>()
  for step in 0..72 {
    x = -640.0 + 12.0 * F64(step)
    if -70.0 < x < 15.0 { continue }
    side = if step % 2 == 0 { 1.0 } else { -1.0 }
    degrees = side * (25.0 + 55.0 * rng.float())
    grown.push(Leaf { place: Vector { x, y: branch_y(x) }, degrees, size: 0.7 + 0.6 * rng.float() })
  }

  grown
}

fn branch_y(x: F64) -> F64 { -124.0 - 0.045 * x - 11.0 * (x / 85.0).sin() }

pub view Landscape() {
  <svg
    class="landscape"
    viewBox="0 0 800 1000"
    preserveAspectRatio="xMidYMax slice"
    aria-hidden="true"
  >
    <linearGradient id="sky" x2="0" y2="1">
      <stop class="high" offset="0.05"/>
      <stop class="middle" offset="0.52"/>
      <stop class="low" offset="0.8"/>
    </linearGradient>
    <radialGradient id="halo">
      <stop class="light" offset="0.1" stop-opacity="0.55"/>
      <stop class="light" offset="0.4" stop-opacity="0.14"/>
      <stop class="light" offset="1" stop-opacity="0"/>
    </radialGradient>
    <rect width="800" height="1000" fill="url(#sky)"/>
    <g class="stars">
      for i, star in stars key i {
        <circle cx={800.0 * star.x} cy={650.0 * star.y} r={0.6 + 0.4 * F64(i % 3)}/>
      }
    </g>
    <g class="sun">
      <circle cx="620" r="260" fill="url(#halo)"/>
      <circle cx="620" r="38"/>
    </g>
    <path class="hill far" d="M0 735 Q70 680 140 712 T290 728 T450 760 T630 770 T800 725 V1000 H0"/>
    <path class="hill between" d="M0 810 Q110 760 240 795 T520 800 T800 790 V1000 H0"/>
    <path class="hill near" d="M0 850 Q160 825 350 868 T800 845 V1000 H0"/>
  </svg>
}

// Specks that drift across the garden while there's a wind.
pub view Motes() {
  for i, mote in motes key i {
    <span
      class="mote"
      style.top="{15.0 + 70.0 * mote.y}%"
      style.animation-delay="{-30.0 * mote.x}s"
      style.animation-duration="{11 + i}s"
    ></span>
  }
}

// This is in the chime's coordinates. It's drawn in short strokes, so that it can taper.
pub view Branch() {
  for step in 0..46 {
    x = 215.0 - 25.0 * F64(step)
    <line
      class="bough"
      x1={x}
      y1={branch_y(x)}
      x2={x - 25.0}
      y2={branch_y(x - 25.0)}
      stroke-width={3.0 + 0.8 * F64(step)}
    />
  }
  for i, leaf in leaves key i {
    <path
      class="leaf"
      class.pale={i % 3 == 0}
      d="M0 0 H8 Q26 -16 56 0 Q26 14 8 1 H0"
      transform="translate({leaf.place.x} {leaf.place.y}) rotate({leaf.degrees}) scale({leaf.size})"
    />
  }
}
