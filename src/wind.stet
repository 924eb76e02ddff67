// The air that every piece falls through. It depends only on the card, the place and the time, so
// neighbors feel the same gust, and a flight that's tried ahead of time goes the same way later.
import math { tau }
import random
import ./card { Weather }
import ./geometry { Point, to_pixels }
import ./parting { Parting, is_within }

// The wind and the flights in it are in pixels and seconds.
pub data Vector { x: F64, y: F64 }

pub fn Vector.from_point(at: Point) -> Vector { Vector { x: to_pixels(at.x), y: to_pixels(at.y) } }

data Wave { period: F64, phase: F64 }

pub type Wind {
  breeze: F64,
  strength: F64,
  swells: List<Wave>,
  eddies: List<Wave>,
  parting: Parting?,
}

// How fast a gust's front crosses the card.
const front_speed = 320.0

pub fn Wind.new(weather: Weather, edit rng: random.Rng, take parting: Parting? = none) -> Wind {
  claim identical(result.parting, old parting)

  Wind {
    breeze: F64(weather.breeze),
    strength: F64(weather.gusts),
    swells: waves([11.0, 6.5, 4.0], edit rng),
    eddies: waves([5.0, 3.5], edit rng),
    parting,
  }
}

fn waves(periods: [F64], edit rng: random.Rng) -> List<Wave> {
  periods.map(period => Wave { period: period * (0.8 + 0.4 * rng.float()), phase: rng.float() })
}

fn Wave.at(self, time: F64) -> F64 { (tau * (time / @period + @phase)).sin() }

pub fn Wind.at(self, place: Vector, time: F64) -> Vector {
  // All that's added to the breeze and the gusts is a flow within `around`, if the air parts.
  spec plain = @in_the_open(place, time)
  claim if @parting is some(air) {
    added = air.at(place.x, place.y)
    is_within(added, air.around)
      and identical(result, Vector { x: plain.x + F64(added.across), y: plain.y + F64(added.down) })
  } else {
    identical(result, plain)
  }

  open = @in_the_open(place, time)
  some(parting) = @parting else return open
  flow = parting.at(place.x, place.y)
  Vector { x: open.x + F64(flow.across), y: open.y + F64(flow.down) }
}

// The breeze and the gusts, as if there were no greeting.
fn Wind.in_the_open(self, place: Vector, time: F64) -> Vector {
  // Gusts come from either side, and cross the card in the breeze's direction.
  arrival = time - (place.x + 0.3 * place.y) / front_speed.copysign(@breeze)
  swell =
    0.45 * @swells[0].at(arrival) + 0.35 * @swells[1].at(arrival) + 0.2 * @swells[2].at(arrival)

  // Squaring leaves lulls between the gusts. The 2 makes a typical peak about `strength`.
  gust = 2.0 * swell * swell.abs()
  stir = 0.1 + 0.25 * gust.abs()
  Vector {
    x: @breeze + @strength * (gust + stir * @eddies[0].at(time + place.y / 60.0)),
    y: @strength * stir * @eddies[1].at(time + place.x / 90.0),
  }
}

fn gusts_over_a_minute(seed: Int, place: Vector) -> List<F64> {
  var rng = random.new(seed)
  wind = Wind(Weather { breeze: 0, gusts: 100 }, edit rng)
  List.filled_by(60, second => wind.at(place, F64(second)).x)
}

test "the seed chooses the gusts, and neighbors feel the same ones" {
  here = gusts_over_a_minute(1, Vector { x: 100.0, y: 100.0 })
  nearby = gusts_over_a_minute(1, Vector { x: 105.0, y: 102.0 })
  expect here == gusts_over_a_minute(1, Vector { x: 100.0, y: 100.0 })
  expect here != gusts_over_a_minute(2, Vector { x: 100.0, y: 100.0 })
  expect here.any(speed => speed > 50.0) and here.any(speed => speed < -50.0)
  for second in 0..60 { expect here[second].is_near(nearby[second], 10.0) }
}

test "without gusts there's only the breeze" (seed: Int, time: u16) {
  var rng = random.new(seed)
  wind = Wind(Weather { breeze: -20, gusts: 0 }, edit rng)
  expect wind.at(Vector { x: 3.0, y: 4.0 }, F64(time)) == Vector { x: -20.0, y: 0.0 }
}
