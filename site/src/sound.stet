// The game's sounds, which are all synthesized. The game knows nothing of this file.
import browser
import random
import storage
import ./game
import ./rules/shower { Shower }
import ./rules/wind

// Everything plays through `output`. `gale` sets the pitch of the wind.
type Speaker { context: AudioContext, output: GainNode, noise: AudioBuffer, gale: BiquadFilterNode }

var speaker: Speaker? = none

// In a browser that has sound, there's a speaker whenever there's something to hear.
tested claim if game.phase is :flying | :assayed { @speaker is not none }

live setting = storage.slot("sound", true)
pub live is_on = @setting.value

pub fn toggle() { @setting.set(not @is_on) }

// A browser allows sound only after a click or a key press, so this waits for a toss or an assay.
fn wake() {
  if @speaker is not none or not window.supports("AudioContext") { return }
  context = AudioContext()
  output = GainNode(context, gain: 0)
  output.connect(context.destination)

  var rng = random.new(1)
  noise = AudioBuffer(length: 66_150, sample_rate: 22_050)
  noise.copy_to_channel(List.filled_by(66_150, _ => F32(rng.float() - 0.5)), 0)
  gale = BiquadFilterNode(context, type: :bandpass, q: 2)
  @speaker = Speaker { context, output, noise, gale }

  source = AudioBufferSourceNode(context, buffer: noise, loop_value: true)
  volume = GainNode(context, gain: 0.2)
  source.connect(gale)
  gale.connect(volume)
  volume.connect(output)
  source.start()
}

task follow_the_wind {
  run while @speaker is not none

  audio = @speaker else return
  loop {
    now = audio.context.current_time
    audio.output.gain.set_target_at_time(
      if @is_on and Window.is_visible() { 1.0 } else { 0.0 },
      now,
      0.05,
    )
    audio.gale.frequency.set_target_at_time(80 + 7 * game.wind_speed, now, 0.2)
    await sleep(200ms)
  }
}

task hear_tosses {
  run while game.phase == :flying

  wake()
  await sleep(Duration.from_ms((wind.windup_seconds * 900.0).to_int_clamped()))
  hiss(1500.0, 0.5, 0.6)
  var heard_until = 0.0
  loop {
    await sleep(50ms)
    shower = game.shower else return
    patter(shower, heard_until)
    heard_until = shower.seconds
  }
}

// Gravel rustles as it lands, and whatever looks like gold rings.
fn patter(shower: Shower, since: F64) {
  landed = shower.arcs
    .filter(arc => since < arc.lands_at <= shower.seconds)
    .map(arc => game.ground[arc.index].grain)
  if landed.is_empty() { return }
  hiss(3200.0, min(0.04 * F64(landed.size).sqrt(), 0.3), 0.14)
  if landed.first_where(grain => grain.mineral == :gold) is some(nugget) {
    ring(52_000.0 / F64(nugget.size), 0.04, 0.0, 0.25)
  }
}

task hear_the_verdict {
  run while game.phase == :assayed

  wake()
  tune: List<F64> = if game.report?.assay.verdict == :rejected {
    [196.0, 147.0]
  } else {
    [523.0, 659.0, 784.0, 1047.0]
  }

  // The certificate's stamp comes down at this moment.
  await sleep(1150ms)
  hiss(140.0, 3.0, 0.25)
  for i, pitch in tune { ring(pitch, 0.12, 0.1 + 0.13 * F64(i), 0.9) }
}

fn hiss(pitch: F64, loudness: F64, seconds: F64) {
  audio = @speaker else return
  now = audio.context.current_time
  source = AudioBufferSourceNode(audio.context, buffer: audio.noise)
  filter = BiquadFilterNode(audio.context, type: :bandpass, frequency: pitch)
  source.connect(filter)
  filter.connect(fading(audio, loudness, now, seconds))
  source.start(now, now.floor_mod(2.0), seconds)
}

fn ring(pitch: F64, loudness: F64, delay: F64, seconds: F64) {
  audio = @speaker else return
  start = audio.context.current_time + delay
  tone = OscillatorNode(audio.context, frequency: pitch, type: :triangle)
  tone.connect(fading(audio, loudness, start, seconds))
  tone.start(start)
  tone.stop(start + seconds)
}

fn fading(audio: Speaker, loudness: F64, start: F64, seconds: F64) -> GainNode {
  volume = GainNode(audio.context)
  volume.gain.set_value_at_time(loudness, start)
  volume.gain.exponential_ramp_to_value_at_time(0.001, start + seconds)
  volume.connect(audio.output)
  volume
}
