// The garden in which the chime hangs.
import ../bench
import ../garden
import ../rules/music { fewest_tubes }
import ../rules/shortfall { is_too_small }
import ../rules/vector { Vector }
import ./chime_picture { ChimePicture }
import ./player { Player }
import ./scenery { Branch, Landscape, Motes }

pub view Scene() {
  <div class="scene screen-only mood-{bench.chosen.mood.name}">
    <Landscape/>
    if garden.breeze != :still { <Motes/> }
    <svg
      class="foreground"
      viewBox="-200 -160 400 750"
      preserveAspectRatio="xMidYMin"
      role="img"
      on.pointermove={garden.stir(Vector { x: event.dx, y: event.dy })}
      aria-label="Your chime, hanging from a branch"
    >
      <Branch/>
      if bench.chime is some(chime) { <ChimePicture chime={chime}/> }
    </svg>
    if bench.chime is some(chime) {
      <Player chime={chime}/>
    } else if is_too_small(bench.pipe, bench.wish, fewest_tubes) {
      <p class="bare">"These tubes would be too short to hang."</p>
    } else {
      <p class="bare">"Add some pipe, and a chime will grow here."</p>
    }
  </div>
}
