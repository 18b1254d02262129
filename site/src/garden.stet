// The chime hanging outdoors, where the wind or a hand moves it.
import ./bench
import ./rules/figure { Figure }
import ./rules/sway { Breeze, Sway }

// A longer gap between frames counts as this many seconds, so a pause doesn't end in a clatter.
const longest_frame = 0.1

pub var breeze = Breeze.gentle
pub var motion = Sway(Random.below(1_000_000))
pub var drawn = Figure {}

live tubes = bench.chime?.tubes else []
live full_grown = bench.chime.map(figure.of_chime) else Figure {}

pub fn set_breeze(chosen: Breeze) { @breeze = chosen }

task animate {
  var last_frame = await Window.next_frame()
  loop {
    now = await Window.next_frame()
    advance(min((now - last_frame) / 1000.0, longest_frame))
    last_frame = now
  }
}

fn advance(seconds: F64) {
  @drawn.grow_toward(@full_grown, seconds)
  @motion.set_seats(@tubes.size)
  for strike in @motion.advance(seconds, @breeze) {
    hung = @tubes.first_where(it => it.seat == strike.seat) else panic("every seat has a tube")
    @drawn.light(hung.number - 1)
  }
}
