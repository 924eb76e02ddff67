import ./card { Weather }
import ./geometry { pixel }

const still_air = Weather { breeze: 0, gusts: 0 }

// Returns the poses of a ten-second fall.
fn fall(kind: Kind, weather: Weather, seed: Int) -> List<Pose> {
  var rng = random.new(seed), poses = List<Pose>()
  wind = Wind(weather, edit rng)
  start = Pose { at: Point { x: 0, y: 0 } }
  var flight = Flight(kind, 0, start, Vector { x: 0.0, y: 40.0 }, edit rng)
  for _ in 0..100 {
    flight.step(wind)
    poses.push(flight.pose)
  }

  poses
}

test "a seed spins more than once a second" (seed: Int) {
  expect fall(:seed, still_air, seed)[99].spin.abs() > 10 * 360
}

test "a leaf rocks both ways, and swings back and forth" (seed: Int) {
  poses = fall(:leaf, still_air, seed)
  expect poses.any(pose => pose.tilt > 25) and poses.any(pose => pose.tilt < -25)
  steps = List.filled_by(99, i => poses[i + 1].at.x - poses[i].at.x)
  expect steps.any(step => step > 2 * pixel) and steps.any(step => step < -2 * pixel)
}

test "a flake drifts nearly straight down in still air" (seed: Int) {
  expect fall(:flake, still_air, seed).all(pose => pose.at.x.abs() < 20 * pixel)
}

test "the breeze carries every kind" (kind: Kind, seed: Int) {
  expect fall(kind, Weather { breeze: 60, gusts: 0 }, seed)[99].at.x > 300 * pixel
  expect fall(kind, Weather { breeze: -60, gusts: 0 }, seed)[99].at.x < -300 * pixel
}

test "a piece keeps falling in any wind, and is never stretched" (
  kind: Kind,
  weather: Weather,
  seed: Int,
) {
  poses = fall(kind, weather, seed)
  for i in 1..poses.size { expect poses[i].at.y > poses[i - 1].at.y }
  expect poses.all(pose => 0 < pose.face <= 100)
}
