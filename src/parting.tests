import random
import ./card { Mix, Weather }
import ./wind { Vector, Wind }

const flake_pace = 51.0

// A card 800 by 560, whose box is between the heights 180 and 320.
fn card_with(left: Int, right: Int, around: Strength = 150) -> Card {
  Card {
    width: 800 * pixel,
    height: 560 * pixel,
    message: "Hello",
    greeting: Box { left: left * pixel, top: 1800, right: right * pixel, bottom: 3200 },
    branches: [],
    ledges: [],
    ground: 536 * pixel,
    mix: Mix {},
    weather: Weather { around },
    seconds: 1,
    seed: 1,
    theme: :dusk,
  }
}

fn air_of(card: Card) -> Parting { Parting.of(card, flake_pace) else panic("the air parts") }

// Which way the air blows at these places along one height.
fn Parting.ways(self, xs: [Int], y: Int) -> List<Int> {
  xs.map(x => @at(F64(x), F64(y)).across.sign())
}

test "the air parts above the box and closes beneath it, and blows nothing over the card's sides" {
  air = air_of(card_with(150, 650, each(5, 150, 1000)))
  xs = [0, 100, 390, 400, 410, 700, 800]
  expect air.ways(xs, 120) == [0, -1, -1, 0, 1, 1, 0]
  expect air.ways(xs, 250) == [0, 0, 0, 0, 0, 0, 0]
  expect air.ways(xs, 380) == [0, 1, 1, 0, -1, -1, 0]
}

test "the air goes by one side alone if the other's gap is under 30 pixels" {
  gap = each(0, 29)
  xs = List.filled_by(39, i => gap + 10 + 10 * i)
  by_the_right = air_of(card_with(gap, gap + 400))
  expect by_the_right.ways(xs, 120).all(way => way == 1)
  expect by_the_right.ways(xs, 380).all(way => way == -1)

  by_the_left = air_of(card_with(400 - gap, 800 - gap))
  expect by_the_left.ways(xs.map(x => 800 - x), 120).all(way => way == -1)
  expect by_the_left.ways(xs.map(x => 800 - x), 380).all(way => way == 1)
}

test "a gap of 30 pixels is enough, and with none that wide there's no parting" {
  expect air_of(card_with(30, 430)).ways([40, 420], 120) == [-1, 1]
  expect air_of(card_with(370, 770)).ways([380, 760], 120) == [-1, 1]
  expect Parting.of(card_with(29, 771), flake_pace) is none
  expect Parting.of(card_with(150, 650, around: 0), flake_pace) is none
}

test "the air hurries down past the box's sides, and only there" {
  air = air_of(card_with(150, 650))
  x = each(10.0, 120.0, 680.0, 790.0)
  expect [120.0, 250.0, 380.0].map(y => air.at(x, y).down) == [0, 51, 0]
}

test "air that's far from the box is left alone" {
  air = air_of(card_with(380, 420))
  (x, y) = each((100.0, 140.0), (100.0, 250.0), (700.0, 350.0), (390.0, 50.0), (390.0, 450.0))
  expect air.at(x, y) == Flow {}
}

fn Flow.is_near(self, other: Flow) -> Bool {
  (@across - other.across).abs() <= 11 and (@down - other.down).abs() <= 11
}

test "the air changes gradually from one pixel to the next" {
  (left, right) = each((150, 650), (20, 420), (30, 430), (400, 401))
  air = air_of(card_with(left, right, each(40, 1000)))
  for line in 0..120 {
    for step in -30..830 {
      (a, b) = (7.0 * F64(line) - 20.0, F64(step))
      expect air.at(a, b).is_near(air.at(a, b + 1.0)) and air.at(b, a).is_near(air.at(b + 1.0, a))
    }
  }
}

test "the seed's breeze and gusts are changed by no more than around, and never upward" (
  weather: Weather,
  seed: Int,
  time: u16,
) {
  var rng = random.new(seed), same_rng = random.new(seed)
  plain = Wind(weather, edit rng)
  parted = Wind(weather, edit same_rng, Parting.of(card_with(0, 700, weather.around), flake_pace))
  for x in 0..=800 by 50 {
    for y in 0..=560 by 20 {
      place = Vector { x: F64(x), y: F64(y) }
      (usual, changed) = (plain.at(place, F64(time)), parted.at(place, F64(time)))
      expect (changed.x - usual.x).hypot(changed.y - usual.y) <= F64(weather.around) + 1e-9
      expect changed.y >= usual.y
    }
  }
}
