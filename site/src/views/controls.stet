// The dials and the choice of scale, which regrow the chime as they're changed.
import ../bench
import ../garden
import ../rules/design { largest_size }
import ../rules/music { Mood, Scale, fewest_tubes, most_tubes }
import ../rules/pitch
import ../rules/sway { Breeze }
import ./dial { Dial }
import ./verdict { Locked, Verdict }
import ./words { mm }

pub view Controls() {
  <section class="screen-only" aria-label="The chime's notes">
    <div class="dials">
      <MoodDial/>
      <SizeDial/>
      <TubesDial/>
      <BreezeDial/>
    </div>
    <div class="scales" role="group" aria-label="Scale">
      for scale in Scale.all {
        <button
          class="small"
          aria-pressed={scale == bench.chosen.scale}
          disabled={bench.is_cutting}
          on.click={bench.change(it => it.scale = scale)}
        >
          {scale.label}
        </button>
      }
    </div>
    if bench.is_cutting { <Locked/> } else { <Verdict/> }
  </section>
}

view MoodDial() {
  mood = bench.chosen.mood

  <Dial
    id="mood"
    label="Mood"
    setting={Int(mood)}
    last={Mood.all.size - 1}
    reading={mood.label}
    detail={mood.hint}
    is_locked={bench.is_cutting}
    on.turn={bench.change(it => it.mood = Mood.all[value])}
  />
}

view SizeDial() {
  root = bench.grown?.root else bench.wish.root
  detail = if root == bench.wish.root {
    "down to {pitch.name_of(root)}"
  } else {
    "you dialed {mm(bench.pipe.length_of(bench.wish.root))}"
  }

  <Dial
    id="size"
    label="Size"
    setting={bench.chosen.size}
    last={largest_size}
    reading={mm(bench.pipe.length_of(root))}
    detail={detail}
    is_locked={bench.is_cutting}
    on.turn={bench.change(it => it.size = value)}
  />
}

view TubesDial() {
  count = bench.chosen.count
  kept = bench.grown?.tubes.size else count
  detail = if bench.grown is none {
    "no set fits"
  } else if kept < count {
    "you dialed {count}"
  } else if (bench.work?.tubes else []).any(tube => tube.stage == :needs_pipe) {
    "short of pipe"
  } else {
    "all fit"
  }

  <Dial
    id="count"
    label="Tubes"
    setting={count}
    first={fewest_tubes}
    last={most_tubes}
    reading="{kept}"
    detail={detail}
    is_locked={bench.is_cutting}
    on.turn={bench.change(it => it.count = value)}
  />
}

view BreezeDial() {
  <Dial
    id="breeze"
    label="Breeze"
    setting={Int(garden.breeze)}
    last={Breeze.all.size - 1}
    reading={garden.breeze.label}
    detail={garden.breeze.hint}
    on.turn={garden.set_breeze(Breeze.all[value])}
  />
}
