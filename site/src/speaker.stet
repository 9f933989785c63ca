// The synthesizer. It's behind a port so that tests can listen to what's sung.
import browser
import random
import ./calls { Call }
import ./duet { Side }
import ./whoop { Whoop }

pub port Speaker {
  // Some browsers start their sound only during a click or a key press, so call this from one.
  wake()
  sing(call: Call, side: Side, length: Duration)
}

// The neighbors are off to the right, and fainter.
table Place  | pan: F64 | volume: F64 {
  near_left  | -0.5     | 0.3
  near_right | 0.1      | 0.22
  far        | 0.7      | 0.2
}

fn place_of(call: Call, side: Side) -> Place {
  if side == :theirs { :far } else if call.part == :beginning { :near_left } else { :near_right }
}

data Valley { context: AudioContext, echo: ConvolverNode }

var valley: Valley? = none

fn open_valley() -> Valley? {
  if @valley is none and window.supports("AudioContext") { @valley = Valley() }
  @valley
}

action resume(context: AudioContext) {
  restart if running

  // If the browser refuses, the game goes on in silence.
  await context.resume() catch _ { return }
}

pub data Synthesizer {}

pub Synthesizer is Speaker {
  fn wake(self) {
    if open_valley() is some(outdoors) { resume(outdoors.context) }
  }

  fn sing(self, call: Call, side: Side, length: Duration) {
    outdoors = open_valley() else return
    outdoors.sound(whoop.of(call, side), place_of(call, side), F64(length.ms()) / 1000.0)
  }
}

fn Valley.new() -> Valley {
  context = AudioContext()
  echo = ConvolverNode(context, buffer: fading_noise(context))
  echo.connect(GainNode(context, gain: 0.55)).connect(context.destination)
  Valley { context, echo }
}

fn Valley.sound(self, shape: Whoop, place: Place, seconds: F64) {
  start = @context.current_time + 0.02
  timbre = PeriodicWave(@context, imag: shape.harmonics())
  tone = OscillatorNode(@context, periodic_wave: timbre)
  tone.frequency.set_value_curve_at_time(shape.hertz(), start, seconds)
  breath = GainNode(@context, gain: 0.0)
  breath.gain.set_value_curve_at_time(
    shape.loudness().map(level => level * place.volume),
    start,
    seconds,
  )

  placed = tone.connect(breath).connect(StereoPannerNode(@context, pan: place.pan))
  placed.connect(@context.destination)
  placed.connect(@echo)
  tone.start(start)
  tone.stop(start + seconds)
}

// Noise that dies away is what a clap sounds like among trees, so it serves as the forest's echo.
fn fading_noise(context: AudioContext) -> AudioBuffer {
  buffer = context.create_buffer(2, context.sample_rate * 1.8, context.sample_rate)
  size = buffer.length
  var rng = random.new(1)
  for channel in 0..2 {
    samples = List.filled_by(
      size,
      i => F32((rng.float() * 2.0 - 1.0) * (1.0 - F64(i) / F64(size)).pow(3.0)),
    )
    buffer.copy_to_channel(Float32Array(samples), channel)
  }

  buffer
}
