// Plays sound through Web Audio. It's behind a port so that tests can hear what's played.
import browser
import random
import ./rules/pitch
import ./rules/tone { Partial }

pub port Speaker {
  // `pan` is from -1 on the left to 1 on the right. If the browser has paused the sound, a strike
  // that she pressed for brings it back, and any other is lost.
  ring(partials: [Partial], pan: F64, is_pressed: Bool)

  // Asks for the sound back, if the browser has paused it.
  wake()

  // Sets how hard the wind is heard to blow, from 0 to 1.
  blow(wind: F64)

  // Stops every tube that's ringing.
  damp()
}

const tube_volume = 0.2
const wind_volume = 0.09
const attack_seconds = 0.002

// A press waits this long for the sound to come back. It could be held back for a whole phone call.
const longest_wait = 2s

// Presses that are this close together are one chord.
const chord_time = 200ms

// A browser allows sound only after a click or a key press, so the mixer is made on first use.
var opened: Mixer? = none

// A paused context's clock stands still, so any tones that it was given would all start together
// when it ran again. It's given none, and only her latest chord is kept for it.
var waiting: List<Strike> = []

type Strike { partials: List<Partial>, pan: F64, made: Moment }

type Mixer {
  context: AudioContext,
  output: DynamicsCompressorNode,
  tubes: GainNode,
  wind: GainNode,
  wind_tone: BiquadFilterNode,
  noise: AudioBufferSourceNode,
}

pub data WebAudio {}

pub WebAudio is Speaker {
  fn ring(self, partials: [Partial], pan: F64, is_pressed: Bool) {
    mixer = open_mixer() else return
    if mixer.is_running() {
      mixer.play(partials, pan)
    } else if is_pressed {
      wake_for(Strike { partials, pan, made: Clock.now() })
    }
  }

  fn wake(self) { resume() }

  fn blow(self, wind: F64) {
    mixer = open_mixer() else return
    if not mixer.is_running() { return }
    now = mixer.context.current_time
    mixer.wind.gain.set_target_at_time(wind_volume * wind, now, 0.2)
    mixer.wind_tone.frequency.set_target_at_time(200.0 + 700.0 * wind, now, 0.2)
  }

  fn damp(self) { replace_tube_channel() }
}

fn wake_for(take strike: Strike) {
  @waiting.retain(earlier => strike.made - earlier.made <= chord_time)
  @waiting.push(strike)
  resume()
}

action resume() {
  restart if running

  mixer = open_mixer() else return

  // If the browser refuses, her next press asks again.
  if not mixer.is_running() {
    await mixer.context.resume() catch _ { return }
  }
}

action follow_pauses(context: AudioContext) {
  restart if running

  loop {
    _ = await context.next_statechange()
    mixer = @opened else return
    if mixer.is_running() { play_waiting(mixer) } else { silence(mixer) }
  }
}

fn play_waiting(mixer: Mixer) {
  for strike in @waiting {
    if Clock.now() - strike.made <= longest_wait { mixer.play(strike.partials, strike.pan) }
  }

  @waiting = []
}

// What was ringing at a pause would go on afterward, so it's cut off with the whole mixer.
fn silence(mixer: Mixer) {
  mixer.noise.stop()
  mixer.output.disconnect()
  if mixer.context.state != :closed { @opened = Mixer(mixer.context) }
}

// What's ringing fades out with the old channel, and later strikes go to a new one.
fn replace_tube_channel() {
  @waiting = []
  mixer = @opened else return
  mixer.tubes.gain.set_target_at_time(0.0, mixer.context.current_time, 0.08)
  @opened = Mixer { ..mixer, tubes: channel(mixer.context, mixer.output, tube_volume) }
}

fn open_mixer() -> Mixer? {
  if (@opened?.context.state else :closed) == :closed and window.supports("AudioContext") {
    context = AudioContext()
    @opened = Mixer(context)
    follow_pauses(context)
  }

  @opened
}

// The compressor keeps a flurry of strikes from clipping.
fn Mixer.new(context: AudioContext) -> Mixer {
  output = DynamicsCompressorNode(context, threshold: -12, knee: 10, ratio: 12)
  output.connect(context.destination)
  wind = channel(context, output, 0.0)
  wind_tone = BiquadFilterNode(context, type: :lowpass, frequency: 200)
  noise = endless_noise(context)
  noise.connect(wind_tone)
  wind_tone.connect(wind)
  Mixer { context, output, tubes: channel(context, output, tube_volume), wind, wind_tone, noise }
}

fn Mixer.is_running(self) -> Bool { @context.state == :running }

fn Mixer.play(self, partials: [Partial], pan: F64) {
  panner = StereoPannerNode(@context, pan: pan)
  panner.connect(@tubes)
  start = @context.current_time + 0.01
  for partial in partials { fading_sine(@context, partial, start).connect(panner) }
}

fn channel(context: AudioContext, output: AudioNode, volume: F64) -> GainNode {
  node = GainNode(context, gain: volume)
  node.connect(output)
  node
}

fn fading_sine(context: AudioContext, partial: Partial, start: F64) -> GainNode {
  volume = GainNode(context, gain: 0)
  volume.gain.set_value_at_time(0.0, start)
  volume.gain.linear_ramp_to_value_at_time(partial.gain, start + attack_seconds)
  volume.gain.set_target_at_time(0.0, start + attack_seconds, partial.fade_seconds)
  wave = OscillatorNode(context, frequency: pitch.in_hertz(partial.pitch))
  wave.connect(volume)
  wave.start(start)

  // By then it's fallen to a thousandth.
  wave.stop(start + 7.0 * partial.fade_seconds)
  volume
}

fn endless_noise(context: AudioContext) -> AudioBufferSourceNode {
  var rng = random.new(1)
  samples = List.filled_by(44_100, _ => F32(2.0 * rng.float() - 1.0))
  buffer = AudioBuffer(length: samples.size, sample_rate: 11_025)
  buffer.copy_to_channel(samples, 0)
  source = AudioBufferSourceNode(context, buffer: buffer, loop_value: true)
  source.start()
  source
}
