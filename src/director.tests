import ./card { Weather }
import ./geometry { Outline, pixel }

fn box(x: Int, y: Int, width: Int, height: Int) -> Box {
  Box { left: x * pixel, top: y * pixel, right: (x + width) * pixel, bottom: (y + height) * pixel }
}

fn slab(x: Int, y: Int, width: Int) -> Outline {
  Box { left, top, right, bottom } = box(x, y, width, 4)
  [(left, top), (right, top), (right, bottom), (left, bottom)].map(((px, py)) => Point {
    x: px,
    y: py,
  })
}

const still_air = Weather { breeze: 0, gusts: 0 }

fn plain_card() -> Card {
  Card {
    width: 320 * pixel,
    height: 240 * pixel,
    message: "Hello",
    greeting: box(120, 110, 80, 40),
    branches: [],
    ledges: [],
    ground: 230 * pixel,
    mix: Mix { seeds: 10, leaves: 20, flakes: 30 },
    weather: Weather {},
    seconds: 6,
    seed: 1,
    theme: :dusk,
  }
}

// Releases.

test "the whole mix is released, in the card's seconds, though some tries are rejected" {
  outcome = direct(plain_card())
  pieces = outcome.film.pieces
  expect Kind.all.map(kind => pieces.count(piece => piece.look.kind == kind)) == [10, 20, 30]
  expect outcome.rejected > 0 and outcome.held_back.size == 0
  for second in 0..6 {
    due = pieces.count(piece => piece.keys[0].frame / frames_per_second == second)
    expect 8 <= due <= 12
  }
}

test "the seed alone decides the film" {
  expect direct(plain_card()).film.pieces == direct(plain_card()).film.pieces
  expect direct(plain_card()).film.pieces != direct(Card { ..plain_card(), seed: 2 }).film.pieces
}

test "every piece is held back if the greeting leaves no way past" {
  outcome = direct(Card { ..plain_card(), greeting: box(0, 0, 320, 230) })
  expect outcome.film.pieces.is_empty()
  expect (outcome.held_back.size, outcome.rejected) == (60, 60 * max_tries)
}

test "a steady wind brings pieces in at its own side only" {
  film = direct(Card { ..plain_card(), weather: Weather { breeze: 60, gusts: 0 } }).film
  expect film.pieces.any(piece => piece.keys[0].pose.at.x < 0)
  expect film.pieces.all(piece => piece.keys[0].pose.at.x < 320 * pixel)
}

test "an empty mix makes an empty film" {
  weather = each(still_air, Weather { around: 150 })
  expect direct(Card { ..plain_card(), mix: Mix {}, weather }).film.pieces.is_empty()
}

type Small = Int where 1 <= it <= 120

test "any small card in any weather is finished, with every piece accounted for" (
  width: Small,
  height: Small,
  corners: List<(u8, u8)>,
  weather: Weather,
  seed: Int,
) {
  greeting = box(width / 2, height / 2, 1, 1)
  points = corners.first_items(8).map(((x, y)) => Point { x: Int(x) * 5, y: Int(y) * 5 })
  var ledges = List<Outline>()
  if points.size >= 3 and not greeting.overlaps(points) { ledges.push(points) }
  outcome = direct(Card {
    ..plain_card(),
    width: width * pixel,
    height: height * pixel,
    ground: height * pixel,
    greeting,
    ledges,
    mix: Mix { seeds: 3, leaves: 6, flakes: 12 },
    weather,
    seed,
  })

  census = outcome.film.census(outcome.film.length)
  expect census.falling == 0 and census.resting + census.gone + outcome.held_back.size == 21
  numbers = outcome.film.pieces.map(piece => piece.number) + outcome.held_back
  expect numbers.sorted() == List.filled_by(21, number => Size(number))
}

// Ledges and branches.

test "pieces settle on a ledge, a branch and the ground" {
  scene = Card { ..plain_card(), ledges: [slab(0, 80, 70)], branches: [slab(250, 60, 70)] }
  undersides = direct(scene).film.pieces
    .filter(piece => piece.latest().phase is :resting)
    .map(piece => piece.latest().pose.at.y + piece.look.kind.half_thickness)
  expect [80, 60, 230].all(floor => undersides.has(floor * pixel))
}

test "a thin ledge shelters what's under it" {
  scene = Card { ..plain_card(), ledges: [slab(-10, 50, 340)], weather: still_air }
  expect direct(scene).film.pieces.all(piece => {
    piece.latest().phase is :gone or piece.latest().pose.at.y < 50 * pixel
  })
}

test "a ledge with a branch lying on it, or a trunk behind it, still shelters what's under it" {
  trunk: Outline =
    [(200, -100), (900, -100), (900, 900), (200, 900)].map(((x, y)) => Point { x, y })
  branches: List<Outline> = [each(slab(20, 46, 280), trunk)]
  scene = Card { ..plain_card(), ledges: [slab(-10, 50, 340)], branches, weather: still_air }
  expect direct(scene).film.pieces.all(piece => {
    piece.latest().phase is :gone or piece.latest().pose.at.y < 50 * pixel
  })
}

test "a branch catches some of what crosses it, and lets most by" {
  scene = Card {
    ..plain_card(),
    branches: [slab(-10, 50, 340)],
    greeting: box(0, 220, 10, 10),
    weather: still_air,
  }

  caught = direct(scene).film.pieces.count(piece => piece.latest().pose.at.y < 50 * pixel)
  expect 10 <= caught < 30
}

// Whether the piece rested above the greeting, and later got below it.
fn was_shed_past_the_greeting(piece: Piece) -> Bool {
  piece.keys.any(key => key.phase is :resting and key.pose.at.y < 110 * pixel)
    and piece.latest().pose.at.y > 150 * pixel
}

test "a ledge over the greeting sheds, but only where the way down is clear" {
  scene = Card {
    ..plain_card(),
    ledges: [slab(110, 100, 100)],
    mix: Mix { leaves: 100, flakes: 700 },
    seconds: 20,
  }

  outcome = direct(scene)
  expect outcome.film.pieces.count(was_shed_past_the_greeting) >= 5
  expect outcome.film.pieces.size == 800
}

// The ground.

// A fallen branch lies along the ground, which is at y = 536.
const fallen_branch = """
  \{"theme": "night", "mix": \{"flakes": 3000\},
   "greeting": \{"text": "Happy holidays", "x": 250, "y": 150, "width": 300, "height": 100\},
   "branches": [[[0, 530], [800, 530], [800, 538], [0, 538]]]\}
  """

// The greeting stands on the ground, under a shelf.
fn under_a_shelf(ground: Int) -> Text {
  y = 240 - ground
  """
    \{"width": 400, "height": 300, "ground": {ground}, "theme": "night", "mix": \{"flakes": 2000\},
     "greeting": \{"text": "Noel", "x": 140, "y": {y}, "width": 120, "height": 60\},
     "ledges": [[[120, {y - 10}], [280, {y - 10}], [280, {y}], [120, {y}]]]\}
    """
}

test "no snow sinks into the ground, and none is held back to stop it" {
  scene = card.parse(each(fallen_branch, under_a_shelf(24), under_a_shelf(0)))
  outcome = direct(scene)
  sunk = outcome.film.pieces.count(piece => piece.keys.any(key => key.pose.at.y > scene.ground))
  expect (sunk, outcome.held_back.size) == (0, 0)
}

// A flake that has been shed, and whose next step would take it from y = 223 into the ground.
fn Director.nearly_down(edit self, frame: Frame) -> Airborne {
  look = Look { kind: :flake, radius: 50, shade: 0 }
  var piece = Piece(0, look, @stage, frame - 1, Pose { at: Point { x: 385, y: -50 } })
  pose = Pose { at: Point { x: 385, y: 2230 } }
  expect piece.fly_to(frame, pose)
  flight = Flight(:flake, frame, pose, Vector { x: 0.0, y: 120.0 }, edit @rng)
  Airborne { piece, flight, lane: :among_branches, origin: :shed }
}

test "a shed piece only rests in front if the ground's own stack can't take it either" {
  scene = Card { ..plain_card(), ledges: [slab(0, 228, 70)] }
  var rng = random.new(1), moving = List<Airborne>()
  stage = Stage { picture: box(0, 0, 320, 240), greeting: scene.greeting, ground: scene.ground }
  var director = Director { stage, wind: Wind(still_air, edit rng), rng, piles: Piles(scene) }

  // Each stack that takes one is then too busy for the next, which comes earlier.
  for frame in [20, 15, 10] { director.step(director.nearly_down(frame), edit moving) }
  expect director.piles.pieces().map(piece => piece.latest().pose.at.y) == [2267, 2287]
  expect director.in_front.map(piece => piece.latest().pose.at.y) == [2287]
  expect moving.is_empty()
}

test "a drift goes on growing over a fallen branch" {
  scene = card.parse(fallen_branch)
  resting = direct(scene).film.pieces.filter(piece => piece.latest().phase is :resting)
  highest = resting.map(piece => piece.latest().pose.at.y).min() else panic("some snow settles")
  expect scene.ground - highest >= 40 * pixel
}

// The parting air.

// A greeting 500 pixels wide, over a shelf at y = 460.
const wide_greeting = """
  \{"theme": "night", "mix": \{"flakes": 1500\}, "wind": \{"around": 150\},
   "greeting": \{"text": "Happy holidays\\nfrom all of us",
                "x": 150, "y": 180, "width": 500, "height": 140\},
   "ledges": [[[300, 460], [500, 460], [500, 472], [300, 472]]]\}
  """

const thanksgiving = """
  \{"mix": \{"seeds": 200, "leaves": 400\}, "wind": \{"around": 150\},
   "greeting": \{"text": "Happy Thanksgiving", "x": 200, "y": 190, "width": 400, "height": 110\}\}
  """

const at_one_side = """
  \{"theme": "night", "mix": \{"flakes": 1000\}, "wind": \{"breeze": 0, "gusts": 0, "around": 150\},
   "greeting": \{"text": "Let it snow", "x": 0, "y": 180, "width": 400, "height": 120\}\}
  """

fn is_in_middle_half(greeting: Box, at: Point) -> Bool {
  3 * greeting.left + greeting.right <= 4 * at.x <= greeting.left + 3 * greeting.right
}

fn resting_places(film: Film) -> List<Point> {
  film.pieces.filter(piece => piece.latest().phase is :resting).map(piece => piece.latest().pose.at)
}

test "parting air fills the sky above the greeting's middle, and the ground below it" {
  source = each(wide_greeting, thanksgiving, at_one_side)
  scene = Card { ..card.parse(source), seed: each(1..=5) }
  Outcome { film, held_back, .. } = direct(scene)
  expect held_back.is_empty()

  above = film.pieces.count(piece => piece.keys.any(key => {
    is_in_middle_half(scene.greeting, key.pose.at) and 0 <= key.pose.at.y < scene.greeting.top
  }))

  below = resting_places(film).count(at => {
    is_in_middle_half(scene.greeting, at) and at.y > scene.greeting.bottom
  })

  expect 10 * above >= film.pieces.size and 10 * below >= film.pieces.size
}

fn gone_from(scene: Card) -> Int {
  direct(scene).film.pieces.count(piece => piece.latest().phase is :gone)
}

test "fewer pieces blow away when the air parts" {
  scene = Card { ..card.parse(each(wide_greeting, thanksgiving)), seed: each(1..=5) }
  expect gone_from(scene) < gone_from(Card { ..scene, weather: Weather { around: 0 } })
}

test "snow piles up on a shelf beneath a wide greeting" {
  film = direct(Card { ..card.parse(wide_greeting), seed: each(1..=5) }).film
  expect resting_places(film).count(at => box(300, 320, 200, 140).holds(at)) >= 50
}

test "each kind goes round the greeting and comes down spread out, however strong the air" {
  mix = each(Mix { seeds: 500 }, Mix { leaves: 500 }, Mix { flakes: 500 })
  weather = Weather { ..still_air, around: each(250, 1000) }
  film = direct(Card { ..card.parse(wide_greeting), ledges: [], mix, weather }).film

  // An even spread would leave 62 in each eighth of the ground.
  for x in 0..800 by 100 {
    expect 25 <= resting_places(film).count(at => box(x, 0, 100, 560).holds(at)) <= 100
  }

  // And 17 would pass the box in each 10 pixels of the two gaps.
  passing = film.pieces.filter_map(piece => {
    piece.keys.first_where(key => key.pose.at.y >= 250 * pixel)?.pose.at.x
  })

  for lane in 0..80 { expect passing.count(x => x / (10 * pixel) == lane) <= 50 }
}

fn mixed_and_parted(around: Int) -> Card {
  mix = Mix { seeds: 60, leaves: 60, flakes: 300 }
  Card { ..card.parse(wide_greeting), ledges: [], mix, weather: Weather { ..still_air, around } }
}

// The keys from before the piece first lands or leaves.
fn first_flight(piece: Piece) -> [piece.Key] {
  piece.keys[..piece.keys.find_where(key => key.phase is not :falling) else panic("flights end")]
}

test "in parting air, paths bend smoothly, seeds spin and leaves rock" {
  for piece in direct(mixed_and_parted(each(150, 1000))).film.pieces {
    poses = first_flight(piece).map(key => key.pose)
    for i in 2..poses.size {
      (a, b, c) = (poses[i - 2].at, poses[i - 1].at, poses[i].at)
      expect F64(a.x - 2 * b.x + c.x).hypot(F64(a.y - 2 * b.y + c.y)) <= F64(7 * pixel)
    }

    last = poses[poses.size - 1]
    if last.at.y < 400 * pixel { continue }
    if piece.look.kind is :seed { expect last.spin.abs() > 3 * 360 }
    if piece.look.kind is :leaf {
      expect poses.any(pose => pose.tilt > 25) and poses.any(pose => pose.tilt < -25)
    }
  }
}

test "in parting air, the seed alone decides the film" {
  expect direct(mixed_and_parted(150)).film.pieces == direct(mixed_and_parted(150)).film.pieces
}

test "a piece that's shed beside the greeting is carried in beneath it" {
  scene = Card { ..mixed_and_parted(150), ledges: [slab(-10, 250, 110)] }
  carried = direct(scene).film.pieces.count(piece => {
    piece.keys.any(key => key.phase is :resting and key.pose.at.y < 250 * pixel)
      and is_in_middle_half(scene.greeting, piece.latest().pose.at)
  })

  expect carried >= 10
}

test "a pile that grows up under the greeting stops short of it, by less than a flake" {
  weather = Weather { around: 150 }
  scene = Card {
    ..plain_card(),
    ground: 190 * pixel,
    mix: Mix { flakes: 4000 },
    weather,
    seconds: 60,
  }

  // The drifts come in from the sides, so the highest pieces are only partly under the box.
  tops = direct(scene).film.pieces
    .filter(
      piece => (piece.latest().pose.at.x - 160 * pixel).abs() < 40 * pixel + piece.look.radius
    )
    .map(piece => piece.latest().pose.at.y - piece.look.radius)
  expect tops.min() is some(highest) and 0 <= highest - 150 * pixel < 2 * Kind.flake.smallest
}

type Margin = Int where 0 <= it <= 300

test "wherever the box is and whatever the air does, each piece only goes down until it lands" (
  margins: [Margin; 4],
  width: Small,
  height: Small,
  weather: Weather,
  seed: Int,
) {
  [left, top, right, bottom] = margins
  film = direct(Card {
    ..plain_card(),
    width: (left + width * width / 2 + 1 + right) * pixel,
    height: (top + height + bottom) * pixel,
    ground: (top + height + bottom) * pixel,
    greeting: box(left, top, width * width / 2 + 1, height),
    mix: Mix { seeds: 2, leaves: 2, flakes: 4 },
    weather,
    seed,
  }).film

  for piece in film.pieces {
    keys = first_flight(piece)
    for i in 1..keys.size { expect keys[i].pose.at.y > keys[i - 1].pose.at.y }
  }
}

// Deadlines and loops.

// Piles shed from a ledge and a branch, and the last piece is down after some 16 seconds.
fn shedding_card(seed: Int) -> Card {
  Card {
    ..plain_card(),
    ledges: [slab(110, 100, 100), slab(0, 170, 110)],
    branches: [slab(0, 40, 90)],
    mix: Mix { seeds: 20, leaves: 80, flakes: 200 },
    seconds: 10,
    seed,
  }
}

test "nothing moves after a deadline, not even what's shed, and each piece is accounted for" {
  deadline = each(10, 60, 100, 125)
  Fall { pieces, held_back, .. } = play(shedding_card(each(1..=3)), deadline)
  expect pieces.all(piece => piece.latest().frame <= deadline)
  expect pieces.size + held_back.size == 300
  if deadline >= 100 { expect pieces.any(was_shed_past_the_greeting) }
}

test "a release that would miss the deadline is tried again" {
  scene = Card { ..plain_card(), seed: each(1..=3) }
  expect direct(scene).film.census(85).falling > 0
  expect play(scene, 85).held_back.is_empty()
}

test "a deadline hurries nothing, and moves no release to another time" {
  scene = Card { ..plain_card(), mix: Mix { flakes: 60 }, weather: still_air, seconds: 20 }
  unhurried = play(scene, none).pieces
  pieces = play(scene, 120).pieces

  // Three flakes are due in each second, and one takes four or five to reach the ground.
  expect 20 <= pieces.count(piece => piece.latest().phase is :resting) <= 25
  for piece in pieces {
    same = unhurried.first_where(other => other.number == piece.number) else panic("all get down")
    expect piece.keys[0].frame == same.keys[0].frame
    if same.latest().frame < 120 { expect first_flight(piece) == first_flight(same) }
  }
}

fn last_down(film: Film) -> Int {
  film.pieces.map(piece => piece.latest().frame).max() else panic("the film has a piece")
}

test "a wide greeting's snow is down at 32.1 seconds, and is held to fill a loop of 45" {
  scene = card.parse(wide_greeting)
  film = direct(Card { ..scene, loop_seconds: 45 }).film
  expect (last_down(film), film.length) == (321, 450)
  expect film.pieces == direct(scene).film.pieces
}

test "the shortest loop that the fall fits changes no path, and a shorter one ends it in time" {
  scene = shedding_card(each(1..=12))
  free = direct(scene)
  shortest = last_down(free.film).ceil_div(10) + 1
  fitted = direct(Card { ..scene, loop_seconds: shortest })
  expect fitted.film.length == 10 * shortest and fitted.film.pieces == free.film.pieces
  expect (fitted.rejected, fitted.held_back) == (free.rejected, free.held_back)

  tight = direct(Card { ..scene, loop_seconds: shortest - 1 }).film
  expect tight.length == 10 * (shortest - 1) and last_down(tight) <= tight.length - 10
}

type Brief = Int where 2 <= it <= 16

test "in any weather, the film lasts for its loop, and nothing is falling as it fades" (
  seconds: Brief,
  weather: Weather,
  seed: Int,
) {
  mix = Mix { seeds: 3, leaves: 6, flakes: 12 }
  outcome = direct(Card { ..shedding_card(seed), mix, weather, loop_seconds: seconds })
  census = outcome.film.census(10 * (seconds - 1))
  expect outcome.film.length == 10 * seconds
  expect census.falling == 0 and census.resting + census.gone + outcome.held_back.size == 21
}
