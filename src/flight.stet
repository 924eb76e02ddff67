// How each kind of piece moves through the air. A Flight knows nothing of scenery or greetings.
import math { tau }
import random
import ./card { Mix }
import ./geometry { Point, nearest_whole, to_tenths }
import ./piece { Frame, Kind, Pose, frames_per_second }
import ./wind { Vector, Wind }

// Speeds are in pixels a second. `grip` is the share of the wind's speed that a piece takes on,
// `sway` the speed of its own swing from side to side, and `period` that swing's seconds.
data Manner { fall: F64, grip: F64, sway: F64, period: F64, glide: F64 = 0.0, spin: F64 = 0.0 }

fn manner_of(kind: Kind) -> Manner {
  match kind {
    :seed => Manner { fall: 66.0, grip: 0.75, sway: 20.0, period: 1.3, spin: 720.0 }
    :leaf => Manner { fall: 56.0, grip: 1.0, sway: 74.0, period: 2.4, glide: 18.0 }
    :flake => Manner { fall: 46.0, grip: 0.9, sway: 12.0, period: 3.4, spin: 50.0 }
  }
}

// The speed of a wind that carries the mix's average piece as far sideways as it falls.
pub fn pace_of(mix: Mix) -> F64 {
  counts = [(Kind.seed, mix.seeds), (Kind.leaf, mix.leaves), (Kind.flake, mix.flakes)]
  total = counts.sum(((kind, count)) => F64(count) * manner_of(kind).fall / manner_of(kind).grip)
  total / F64(max(mix.seeds + mix.leaves + mix.flakes, 1))
}

pub type Flight {
  kind: Kind,
  manner: Manner,
  place: Vector,
  velocity: Vector,
  swing: F64,  // in radians
  pub readonly frame: Frame,
  pub readonly pose: Pose,
}

const step_seconds = 1.0 / F64(frames_per_second)

// How much of the way to its target a velocity or a pose goes in one step.
const response = 0.3

// No updraft holds a piece up for good, so every flight ends.
const slowest_fall = 8.0

// Starts a flight with a manner of its own, which varies around its kind's.
pub fn Flight.new(
  kind: Kind,
  frame: Frame,
  pose: Pose,
  velocity: Vector,
  edit rng: random.Rng,
) -> Flight {
  usual = manner_of(kind)
  hand = if rng.chance(0.5) { 1.0 } else { -1.0 }
  manner = Manner {
    fall: vary(usual.fall, edit rng),
    grip: usual.grip,
    sway: vary(usual.sway, edit rng),
    period: vary(usual.period, edit rng),
    glide: hand * usual.glide * rng.float(),
    spin: hand * vary(usual.spin, edit rng),
  }

  place = Vector.from_point(pose.at)
  Flight { kind, manner, place, velocity, swing: tau * rng.float(), frame, pose }
}

fn vary(usual: F64, edit rng: random.Rng) -> F64 { usual * (0.8 + 0.4 * rng.float()) }

// Moves on by one frame.
pub fn Flight.step(edit self, wind: Wind) {
  air = wind.at(@place, F64(@frame) * step_seconds)
  @swing += tau * step_seconds / @manner.period
  across = @swing.cos()

  // A leaf dives into each swing and stalls at the end of it.
  sink = if @kind is :leaf { 1.0 - 0.9 * (2.0 * @swing).sin() } else { 1.0 }
  target = Vector {
    x: air.x * @manner.grip + @manner.sway * across + @manner.glide,
    y: max(air.y * @manner.grip + @manner.fall * sink, slowest_fall),
  }

  @velocity.x += response * (target.x - @velocity.x)
  @velocity.y += response * (target.y - @velocity.y)
  @place.x += @velocity.x * step_seconds
  @place.y += @velocity.y * step_seconds

  // A leaf rocks like a pendulum and turns its face. A seed's rotor is seen from nearly edge on,
  // and leans with the wind.
  (tilt, face) = match @kind {
    :leaf => (-52.0 * @swing.sin(), 68.0 + 38.0 * across)
    :seed => (32.0 * (@velocity.x / 70.0).tanh(), 52.0)
    :flake => (0.0, 100.0)
  }

  @frame += 1
  @pose = Pose {
    at: Point { x: to_tenths(@place.x), y: to_tenths(@place.y) },
    tilt: approach(@pose.tilt, tilt),
    face: approach(@pose.face, min(face, 100.0)),
    spin: @pose.spin + nearest_whole(@manner.spin * step_seconds),
  }
}

// Moves part of a pose one step toward its target.
fn approach(from: Int, to: F64) -> Int { from + nearest_whole(response * (to - F64(from))) }
