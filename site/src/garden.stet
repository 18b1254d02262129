// The chime hanging outdoors, where the wind or a hand moves it and makes it ring.
import ./bench
import ./rules/figure { Figure }
import ./rules/hanging { HungTube }
import ./rules/sway { Breeze, Sway }
import ./rules/tone
import ./rules/vector { Vector }
import ./speaker { Speaker }

// A longer gap between frames counts as this many seconds, so a pause doesn't end in a clatter.
const longest_frame = 0.1
const tap_strength = 0.65

pub var breeze = if Window.matches_media("(prefers-reduced-motion: reduce)") {
  Breeze.still
} else {
  Breeze.gentle
}

pub var is_listening = false
pub var motion = Sway(Random.below(1_000_000))
pub var drawn = Figure {}

live tubes = bench.chime?.tubes else []
live pitches = @tubes.map(hung => hung.tube.pitch)
live full_grown = bench.chime.map(figure.of_chime) else Figure {}

pub fn set_breeze(chosen: Breeze) {
  @breeze = chosen
  if @is_listening { Speaker.wake() }
}

pub fn toggle_listening() {
  if @is_listening { return hush() }
  @is_listening = true
  if @breeze == :still { @breeze = :gentle }
  Speaker.wake()
  Speaker.blow(@motion.wind(@breeze))
}

fn hush() {
  @is_listening = false
  Speaker.damp()
  Speaker.blow(0.0)
}

// Rings a tube by hand, if the chime has one with this number.
pub fn tap(number: Int, is_pressed: Bool = true) {
  hung = @tubes.get(number - 1) else return
  @motion.set_seats(@tubes.size)
  @motion.push_tube(hung.seat)
  @drawn.light(number - 1)
  sound(hung, tap_strength, is_pressed)
}

// A pointer that sweeps past the chime stirs the air. The move is in pixels.
pub fn stir(move: Vector) { @motion.push_striker(move * 0.025) }

pub fn tap_test_piece() {
  claim before Speaker.ring(partials, _, _) {
    partials.first()?.pitch == 10 * bench.chosen.test_hertz.units
      and every partial in partials { partial.pitch >= partials[0].pitch }
  }

  partials = tone.partials(bench.pipe.test_piece.pitch(), bench.chosen.metal, tap_strength)
  Speaker.ring(partials, 0.0, is_pressed: true)
}

fn sound(hung: HungTube, strength: F64, is_pressed: Bool) {
  claim Speaker.ring.calls.size == 1
  claim before Speaker.ring(partials, _, _) {
    partials.first()?.pitch == hung.tube.pitch
      and every partial in partials { partial.pitch >= hung.tube.pitch }
  }

  pan = 0.6 * vector.at_turn(F64(hung.seat) / F64(@tubes.size)).x
  Speaker.ring(tone.partials(hung.tube.pitch, bench.chosen.metal, strength), pan, is_pressed)
}

task animate {
  var last_frame = await Window.next_frame()
  loop {
    now = await Window.next_frame()
    advance(min((now - last_frame) / 1000.0, longest_frame))
    last_frame = now
  }
}

// A hidden tab gets no frames, but someone may have left the chime to ring in one.
task ring_unseen {
  run while @is_listening

  loop {
    await sleep(50ms)
    if not Window.is_visible() { advance(0.05) }
  }
}

fn advance(seconds: F64) {
  @drawn.grow_toward(@full_grown, seconds)
  @motion.set_seats(@tubes.size)
  for strike in @motion.advance(seconds, @breeze) {
    hung = @tubes.first_where(it => it.seat == strike.seat) else panic("every seat has a tube")
    @drawn.light(hung.number - 1)
    if @is_listening { sound(hung, strike.strength, is_pressed: false) }
  }
}

task sound_the_wind {
  run while @is_listening

  loop {
    await sleep(200ms)
    Speaker.blow(@motion.wind(@breeze))
  }
}

// Once the dials have rested, a chime that has regrown plays its new notes from low to high.
task introduce_notes {
  run while @is_listening
  restart on @pitches

  if @tubes.is_empty() { return hush() }
  Speaker.damp()
  Speaker.wake()
  for number in 1..=@tubes.size {
    await sleep(220ms)
    tap(number, is_pressed: false)
  }
}
