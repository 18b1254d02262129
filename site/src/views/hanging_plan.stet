// Draws the chime from above and from the side, with the sizes of its wooden parts.
import ../rules/hanging { Hanging, HungTube }
import ../rules/pitch { name_of }
import ../rules/vector
import ./words { mm }

pub view HangingPlan(chime: Hanging) {
  <section id="hanging">
    <h2>"Hanging plan"</h2>
    <div class="drawings">
      <figure>
        <FromAbove chime={chime}/>
        <figcaption>"From above, ordered for balance"</figcaption>
      </figure>
      <figure>
        <Unrolled chime={chime}/>
        <figcaption>"Unrolled, in millimeters"</figcaption>
      </figure>
    </div>
    <Parts chime={chime}/>
    <p class="muted">
      "Drill straight through each tube, smooth the holes, and hang it by a loop of cord. "
      "The striker and the sail share one cord, from the disc's center."
    </p>
  </section>
}

view Parts(chime: Hanging) {
  ring = chime.ring

  <dl>
    <Part name="Top disc, across" size={mm(ring.disc_diameter())}/>
    <Part name="Center to each tube" size={mm(ring.radius)}/>
    <Part name="Tube to tube, on center" size="{ring.spacing(chime.tubes.size).to_fixed(0)} mm"/>
    <Part name="Striker, across" size={mm(ring.striker_diameter())}/>
    <Part name="Disc to striker" size={mm(chime.striker_drop)}/>
    <Part name="Disc to sail" size={mm(chime.sail_drop)}/>
    <Part name="Sail" size="{chime.sail_height() / 2} × {mm(chime.sail_height())}"/>
    <Part name="Disc to sail's tip" size={mm(chime.height())}/>
  </dl>
}

view Part(name: Str, size: Str) { <div><dt>{name}</dt><dd>{size}</dd></div> }

// The disc is always drawn 200 units across.
view FromAbove(chime: Hanging) {
  scale = 200.0 / F64(chime.ring.disc_diameter())

  <svg
    id="from-above"
    viewBox="-140 -140 280 280"
    role="img"
    aria-label="The tubes around the striker"
  >
    <circle class="disc" r="100"/>
    <circle class="guide" r={at_scale(chime.ring.radius, scale)}/>
    <circle class="striker" r={at_scale(chime.ring.striker_diameter(), scale / 2.0)}/>
    <text class="on-wood">"striker"</text>
    for hung in chime.tubes {
      place = chime.place_of(hung) * scale
      label = vector.at_turn(chime.turn_of(hung)) * 120.0
      <circle
        class="tube"
        cx={place.x.round_to(1)}
        cy={place.y.round_to(1)}
        r={at_scale(chime.ring.tube_diameter, scale / 2.0)}
      />
      <text class="note" x={label.x} y={label.y}>{name_of(hung.tube.note)}</text>
    }
  </svg>
}

// Heights are to scale, with the disc's underside at 0 and the sail's top at 280.
view Unrolled(chime: Hanging) {
  scale = 280.0 / F64(chime.sail_drop)

  <svg id="unrolled" viewBox="0 -48 400 346" role="img" aria-label="The tubes side by side">
    <rect class="disc" y="-10" width="400" height="10" rx="2"/>
    <text class="legend" x="400" y="-20">"cord"</text>
    <Level name="striker" drop={chime.striker_drop} scale={scale}/>
    <Level name="sail" drop={chime.sail_drop} scale={scale}/>
    for hung in chime.tubes.sorted_by(hung => hung.seat) {
      <g transform="translate({24.0 + 335.0 * chime.turn_of(hung)})">
        <SideTube hung={hung} scale={scale}/>
      </g>
    }
  </svg>
}

view Level(name: Str, drop: Int, scale: F64) {
  y = at_scale(drop, scale)

  <line class="guide" x2="400" y1={y} y2={y}/>
  <text class="level" x="400" y={y - 9.0}>{name}</text>
  <text class="level" x="400" y={y + 10.0}>"{drop}"</text>
}

view SideTube(hung: HungTube, scale: F64) {
  (top, hole) = (at_scale(hung.top, scale), at_scale(hung.cord(), scale))

  <text class="note" y="-37">{name_of(hung.tube.note)}</text>
  <rect class="tube" x="-8" y={top} width="16" height={at_scale(hung.tube.length, scale)} rx="1.5"/>
  <line class="cord" y2={hole}/>
  <circle class="hole" cy={hole} r="2.5"/>
  <text class="cord-length" y="-20">"{hung.cord()}"</text>
  <text
    class="tube-length"
    transform="translate(0 {at_scale(hung.bottom(), scale) - 5.0}) rotate(-90)"
  >
    "{hung.tube.length}"
  </text>
}

fn at_scale(length: Int, scale: F64) -> F64 { (F64(length) * scale).round_to(1) }
