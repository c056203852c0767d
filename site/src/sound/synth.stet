// Makes each tone from two sine waves, one of which bends the other, as an FM electric piano does.
import browser
import ./score { Part, Tone, Voice }
import ./speaker { Speaker }

// `overtone` is the bending wave's multiple of the pitch, and `brightness` is how far it bends.
// `sustain` is the part of the volume that's left once the attack has died away.
data Timbre { volume: F64, sustain: F64, overtone: F64, brightness: F64 }

table timbre_of(voice: Voice) -> Timbre {
  :melody => Timbre { volume: 0.3, sustain: 0.4, overtone: 2.0, brightness: 1.4 }
  :bass   => Timbre { volume: 0.13, sustain: 0.35, overtone: 1.0, brightness: 1.4 }
  :chord  => Timbre { volume: 0.05, sustain: 0.45, overtone: 1.0, brightness: 0.9 }
  :echo   => Timbre { volume: 0.06, sustain: 0.0, overtone: 5.0, brightness: 4.0 }
}

// These are time constants, in seconds.
const attack = 0.004
const decay = 0.25
const release = 0.025

data Output { context: AudioContext, bus: GainNode }

// A browser allows sound only after a click or a key press, so this is made when it's first needed.
var output: Output? = none

// The gates of the tones that each part has struck since it was last damped.
var gates = Map<Part, List<GainNode>>()

pub data Synth {}

pub Synth is Speaker {
  fn now(self) -> F64 { wake()?.context.current_time else 0.0 }
  fn play(self, tone: Tone, start: F64, seconds: F64) { strike(tone, start, seconds) }
  fn damp(self, part: Part, at: F64) { close_gates(part, at) }
  fn hush(self) { replace_bus() }
}

fn wake() -> Output? {
  if @output is none and window.supports("AudioContext") {
    context = AudioContext()
    @output = Output { context, bus: new_bus(context) }
  }

  if @output is some(output) and output.context.state != :running { resume(output.context) }
  @output
}

// A phone suspends the context when a call comes in, or when its screen locks.
action resume(context: AudioContext) {
  restart if running

  await context.resume() catch _ { return }
}

fn new_bus(context: AudioContext) -> GainNode {
  bus = GainNode(context)

  // A wave that's bent at its own frequency sits off center, which would thump as it starts.
  filter = BiquadFilterNode(context, type: :highpass, frequency: 40.0)
  bus.connect(filter)
  filter.connect(context.destination)
  bus
}

// Tones that are already scheduled play on into the old bus, which has been faded out.
fn replace_bus() {
  old_output = copy @output else return
  context = old_output.context
  old_output.bus.gain.set_target_at_time(0.0, context.current_time, release)
  @output = Output { context, bus: new_bus(context) }
}

fn close_gates(part: Part, at: F64) {
  open_gates = @gates.swap_remove(part) else return
  for gate in open_gates { gate.gain.set_target_at_time(0.0, at, release) }
}

fn strike(tone: Tone, start: F64, seconds: F64) {
  Output { context, bus } = wake() else return
  timbre = timbre_of(tone.voice)
  end = start + seconds
  loudness = GainNode(context, gain: 0.0)
  loudness.gain.set_target_at_time(timbre.volume, start, attack)
  loudness.gain.set_target_at_time(timbre.volume * timbre.sustain, start + 4.0 * attack, decay)

  // The gate is separate from the loudness, so that a note can be damped during its attack.
  gate = GainNode(context)
  gate.gain.set_target_at_time(0.0, end - release, release)

  carrier = sine(context, tone.hertz(), start, end)
  bend(context, tone, start, end).connect(carrier.frequency)
  carrier.connect(loudness)
  loudness.connect(gate)
  gate.connect(bus)
  match tone.voice {
    :melody => @gates.get_or_insert(:melody, []).push(gate)
    :bass | :chord => @gates.get_or_insert(:accompaniment, []).push(gate)
    :echo => {}
  }
}

// The bending fades, so a tone starts bright and mellows.
fn bend(context: AudioContext, tone: Tone, start: F64, end: F64) -> GainNode {
  timbre = timbre_of(tone.voice)
  widest = tone.hertz() * timbre.brightness
  amount = GainNode(context, gain: widest)
  amount.gain.set_target_at_time(widest / 4.0, start, decay)
  sine(context, tone.hertz() * timbre.overtone, start, end).connect(amount)
  amount
}

fn sine(context: AudioContext, hertz: F64, start: F64, end: F64) -> OscillatorNode {
  wave = OscillatorNode(context, frequency: hertz)
  wave.start(start)
  wave.stop(end + 8.0 * release)
  wave
}
