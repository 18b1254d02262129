// The garden in which the chime hangs.
import ../bench
import ./chime_picture { ChimePicture }
import ./player { Player }

pub view Scene() {
  <div class="scene">
    <svg
      class="foreground"
      viewBox="-200 -160 400 800"
      preserveAspectRatio="xMidYMin"
      role="img"
      aria-label="Your chime, hanging from a branch"
    >
      if bench.chime is some(chime) { <ChimePicture chime={chime}/> }
    </svg>
    if bench.chime is some(chime) { <Player chime={chime}/> }
  </div>
}
