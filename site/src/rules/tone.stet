// The sound of a struck tube, as sine waves that each fade at their own rate.
import json { Json }
import ./pitch { Millihertz }

// The metal changes how long a tube rings and how bright it is. The test piece alone sets its
// pitch.
pub table Metal | label: Str | fade_seconds: F64 | brightness: F64 {
  aluminum      | "Aluminum" | 2.6               | 1.0
  copper        | "Copper"   | 1.3               | 0.7
  brass         | "Brass"    | 2.1               | 0.85
  steel         | "Steel"    | 1.8               | 1.2
}

pub Metal is Json

// In each `fade_seconds`, a partial falls to 37% of what it was.
pub data Partial { pitch: Millihertz, gain: F64, fade_seconds: F64 }

data Overtone { thousandths: Int, gain: F64 }

// These are the ways that a free bar bends. They aren't harmonics, which is why it sounds like a
// bell. No pipe is quite round, so the first comes as a close pair, whose beating makes it shimmer.
const overtones = [
  Overtone { thousandths: 2756, gain: 0.6 },
  Overtone { thousandths: 2759, gain: 0.25 },
  Overtone { thousandths: 5404, gain: 0.45 },
  Overtone { thousandths: 8933, gain: 0.3 },
  Overtone { thousandths: 13_344, gain: 0.2 },
]

const highest_heard = 16_000_000

// The strength is from 0 to 1. A harder strike is brighter as well as louder.
pub fn partials(fundamental: Millihertz, metal: Metal, strength: F64) -> List<Partial> {
  require fundamental > 0
  claim result.first()?.pitch == fundamental
  claim every partial in result[1..] { fundamental < partial.pitch <= highest_heard }

  var sound: List<Partial> = [
    Partial { pitch: fundamental, gain: strength, fade_seconds: metal.fade_seconds },
  ]
  dull_above = (2000.0 + 4000.0 * strength) * metal.brightness
  for overtone in overtones {
    higher = fundamental * overtone.thousandths / 1000
    if higher > highest_heard { break }
    sound.push(Partial {
      pitch: higher,
      gain: strength * overtone.gain / (1.0 + (pitch.in_hertz(higher) / dull_above).powi(2)),
      fade_seconds: metal.fade_seconds * 1000.0 / F64(overtone.thousandths),
    })
  }

  sound
}
