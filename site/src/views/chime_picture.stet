// The swaying chime, seen from a little above. The middle of its disc is at (0, 0).
import ../garden
import ../rules/figure { Frame, Rod }
import ../rules/hanging { Hanging, HungTube }
import ../rules/vector { Vector }

// A level circle looks this much less tall than it's wide.
const tilt = 0.2
const hook_y = -72.0

live frame = garden.drawn.frame

pub view ChimePicture(chime: Hanging) {
  live far_to_near =
    chime.tubes.sorted_by(hung => (1000.0 * facing(chime.turn_of(hung), chime).y).to_int_clamped())
  live behind_striker = chime.tubes.count(hung => facing(chime.turn_of(hung), chime).y < 0.0)

  <linearGradient id="metal">
    <stop offset="0" class="shade"/>
    <stop offset="0.28" class="shine"/>
    <stop offset="0.55" class="body"/>
    <stop offset="0.88" class="shade"/>
    <stop offset="1" class="body"/>
  </linearGradient>
  for hung in @far_to_near[..@behind_striker] { <Tube chime={chime} hung={hung}/> }
  <StrikerAndSail/>
  for hung in @far_to_near[@behind_striker..] { <Tube chime={chime} hung={hung}/> }
  <Disc/>
}

// The ring is turned by part of a seat, so that no tube is straight behind another.
fn facing(turn: F64, chime: Hanging) -> Vector {
  part = if chime.tubes.size % 2 == 0 { 0.25 } else { 0.08 }
  vector.at_turn(turn + part / F64(chime.tubes.size))
}

fn project(from_above: Vector, drop: F64) -> Vector {
  Vector { x: from_above.x, y: drop + tilt * from_above.y }
}

// The angle in degrees by which something that hangs from one point is turned to reach another.
fn lean(from: Vector, to: Vector) -> F64 { (from.x - to.x).atan2(to.y - from.y).to_degrees() }

view Tube(chime: Hanging, hung: HungTube) {
  rod = garden.drawn.rods.get(hung.number - 1) else return
  pendulum = garden.motion.tubes.get(hung.seat) else return
  anchor = project(facing(rod.turn, chime) * @frame.radius, 0.0)
  struck_at = anchor + project(pendulum.offset * @frame.swing(), @frame.striker_drop)

  // double_press.stet lets both halves of a double press through, since each is a strike.
  <g
    class="tube"
    role="presentation"
    data-rings-every-press=""
    on.click={garden.tap(hung.number)}
    transform="translate({anchor.x} {anchor.y}) rotate({lean(anchor, struck_at)})"
  >
    <Barrel rod={rod} half={@frame.tube_width / 2.0}/>
  </g>
}

view Barrel(rod: Rod, half: F64) {
  hole = rod.top + 0.224 * rod.length
  outline =
    "M{-half} {rod.top} v{rod.length} a{half} {half * 0.3} 0 0 0 {2.0 * half} 0 v{-rod.length} z"

  <ellipse
    class="ripple"
    cy={rod.top + rod.length}
    rx={half + 60.0 * (1.0 - rod.glow)}
    ry={0.3 * half + 14.0 * (1.0 - rod.glow)}
    opacity={rod.glow}
  />
  <path d={outline} fill="url(#metal)"/>
  <path class="glow" d={outline} opacity={rod.glow * rod.glow}/>
  <ellipse class="mouth" cy={rod.top} rx={half} ry={half * 0.3}/>
  <path class="cord" d="M{-half} {hole} V{rod.top} L0 0 L{half} {rod.top} V{hole}"/>
}

view StrikerAndSail() {
  striker = project(garden.motion.striker.offset * @frame.swing(), @frame.striker_drop)
  sail = striker + project(garden.motion.sail.offset * 14.0, @frame.sail_drop - @frame.striker_drop)
  twist = 0.65 + 0.35 * (2.0 * garden.motion.sail.offset.y).cos()

  <path class="cord" d="M0 0 L{striker.x} {striker.y} L{sail.x} {sail.y}"/>
  <g id="striker" transform="translate({striker.x} {striker.y})">
    <Puck radius={@frame.striker_radius}/>
  </g>
  <g transform="translate({sail.x} {sail.y}) rotate({1.6 * lean(striker, sail)}) scale({@frame.sail_height / 100.0}) scale({twist} 1)">
    <path class="wood" d="M0 -4 C34 26 36 66 0 104 C-36 66 -34 26 0 -4"/>
    <path class="grain" d="M0 6 V96 M0 36 l14 12 M0 36 l-14 12 M0 58 l12 11 M0 58 l-12 11"/>
  </g>
}

view Disc() {
  radius = @frame.radius + @frame.tube_width

  <Puck radius={radius}/>
  <path
    class="cord"
    d="M{-0.8 * radius} -9 L0 {hook_y} L{0.8 * radius} -9 M0 {hook_y} L{0.15 * radius} {0.15 * radius - 9.0} M0 {hook_y - 12.0} v-40"
  />
  <circle class="hook" cy={hook_y - 6.0} r="6"/>
}

view Puck(radius: F64) {
  <path class="edge" d="M{-radius} -9 v9 a{radius} {tilt * radius} 0 0 0 {2.0 * radius} 0 v-9 z"/>
  <ellipse class="wood" cy="-9" rx={radius} ry={tilt * radius}/>
  for i, ring in [0.35, 0.7] key i {
    <ellipse class="grain" cy="-9" rx={ring * radius} ry={ring * tilt * radius}/>
  }
}
