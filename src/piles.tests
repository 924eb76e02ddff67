// These tests drop pieces on real piles, so they cover the modules that piles.stet works with too.
import ./geometry { Box, Point, pixel }
import ./lane { Lane }
import ./piece { Kind, Look, Stage }
import ./steepness { Side }
import ./terrain { column_width }

// The ground is at y = 180, and the greeting stands on its right end.
fn scene_with(scenery: Str) -> Card {
  card.parse("""
    \{"width": 420, "height": 200, "ground": 20, "mix": \{\},
     "greeting": \{"text": "", "x": 380, "y": 150, "width": 40, "height": 30\}, {scenery}\}
    """)
}

// A ledge at y = 100 from x = 70 to 140, and a branch at y = 100 from 210 to 350.
fn scene() -> Card {
  scene_with("""
    "ledges": [[[70, 100], [140, 100], [140, 110], [70, 110]]],
    "branches": [[[210, 100], [350, 100], [350, 104], [210, 104]]]
    """)
}

// Nothing can slide on this card, so no drift rises around a branch by itself.
fn one_column(scenery: Str) -> Card { Card { ..scene_with(scenery), width: column_width } }

type Height = Int where 1 <= it <= 24

fn slab(height: Height) -> Text {
  y = 180 - height
  "[[70, {y}], [140, {y}], [140, {y}.5], [70, {y}.5]]"
}

type Bench { piles: Piles, card: Card, frame: Frame = 0, shed: List<Shed> = [] }

fn Bench.new(card: Card = scene()) -> Bench { Bench { piles: Piles(card), card } }

fn Bench.release(self, kind: Kind, x: Int, frame: Frame) -> Piece {
  picture = Box { left: 0, top: 0, right: @card.width, bottom: @card.height }
  look = Look { kind, radius: kind.smallest, shade: 0 }
  above = Pose { at: Point { x: x * pixel, y: -200 } }
  Piece(0, look, Stage { picture, greeting: @card.greeting, ground: @card.ground }, frame, above)
}

// Drops a piece straight down from `x`. It lands on the first stack in its way, or else on the one
// at `level`. It comes long after the last piece, or else lands in `frame`, as a release does
// that's being tried again. Only the first `max_shed` pieces that it sheds have a clear way down.
fn Bench.drop(
  edit self,
  kind: Kind,
  x: Int,
  level: Size? = none,
  frame: Frame? = none,
  max_shed: Int = Int.max_value(),
) {
  @frame += 1000
  arrival = frame else (@frame + 1)
  piece = @release(kind, x, arrival - 1)
  to = Point { x: x * pixel, y: 2000 }
  first = Lane.among_branches.in_the_way(@piles.columns, piece, to) else panic("there's the ground")
  spot = Spot { ..first, level: level else first.level }
  var asked = 0
  launched = @piles.land(spot, piece, arrival, Pose { at: to }, _ => {
    asked += 1
    asked <= max_shed
  })

  expect launched.size == asked
  @shed.append(launched)
}

fn Bench.depths(self, floor: Int) -> List<Int> {
  @piles.columns.flat_map(column => {
    column
      .filter(stack => stack.perch.floor == floor * pixel)
      .map(stack => floor * pixel - stack.top())
  })
}

// What a flying piece meets, which is lane.stet's job.

test "a piece that's blown into a sloping ledge meets it" {
  bench = Bench(scene_with(`"ledges": [[[70, 130], [140, 74], [140, 130]]]`))
  var piece = bench.release(:leaf, 83, 0)
  expect piece.fly_to(1, Pose { at: Point { x: 830, y: 1170 } })
  expect Lane.in_the_open.in_the_way(bench.piles.columns, piece, Point { x: 990, y: 1220 })
    is some(Spot { level: 0, .. })
}

// The stack that a shed piece would meet if it fell straight down.
fn Bench.under(self, shed: Shed) -> Stack? {
  to = Point { ..shed.piece.latest().pose.at, y: 2000 }
  spot = try shed.lane.in_the_way(@piles.columns, shed.piece, to)
  @piles.columns[spot.column][spot.level]
}

// Checks that a shed piece would meet a pile that's lower than where it lay, if there is one.
fn Bench.check_catch(self, shed: Shed) {
  at = shed.piece.latest().pose.at
  underside = at.y + shed.piece.look.kind.half_thickness
  lower = @piles.columns[at.x / column_width].filter(stack => stack.top() > underside)

  // One of those may be the stack that it has just left, though never the ground.
  if @under(shed) is some(stack) {
    expect lower.has(stack)
  } else {
    expect lower.size <= 1 and lower.all(stack => stack.perch.surface is not :ground)
  }
}

test "the ground catches what a branch that's lying on it sheds" {
  var bench = Bench(one_column(`"branches": [[[0, 175], [210, 175], [210, 180], [0, 180]]]`))
  while bench.shed.is_empty() { bench.drop(:flake, 3) }
  expect bench.under(bench.shed[0])?.perch.surface == :ground
}

test "a shed piece is caught by any other surface whose pile is lower, and by nothing higher" (
  ledge: Height,
  branch: Height,
  drops: List<(Kind, u8)>,
) {
  var bench = Bench(scene_with("\"ledges\": [{slab(ledge)}], \"branches\": [{slab(branch)}]"))
  for (kind, x) in drops.first_items(6) {
    for _ in 0..30 {
      bench.drop(kind, 50 + Int(x) % 110) catch _ { continue }
      for shed in replace(edit bench.shed, []) { bench.check_catch(shed) }
    }
  }
}

test "a shed piece passes in front of a drift that has since grown as high as where it lay" {
  var bench = Bench(one_column(`"branches": [[[0, 175], [210, 175], [210, 180], [0, 180]]]`))
  while bench.shed.is_empty() { bench.drop(:flake, 3) }
  shed = bench.shed[0]

  // It lay 15.4 pixels above the ground, and each flake is 2.6 thick.
  for _ in 0..5 { bench.drop(:flake, 3, level: 1) }
  expect bench.under(shed) is not none
  bench.drop(:flake, 3, level: 1)
  expect bench.under(shed) is none
  bench.check_catch(shed)
}

// When a pile sheds, which is steepness.stet's job.

test "two flakes stand, and a third slides off" {
  var bench = Bench()
  for _ in 0..2 { bench.drop(:flake, 25) }
  expect bench.depths(180)[2..5] == [0, 52, 0]
  bench.drop(:flake, 25)
  expect bench.depths(180)[2..5] == [0, 52, 26]
}

test "a ledge sheds over both of its ends, and a branch over its front too" {
  var bench = Bench()
  for i in 0..200 { bench.drop(:flake, 70 + i * 37 % 70) }
  expect Side.all.map(side => bench.shed.any(shed => shed.side == side)) == [true, true, false]
  for _ in 0..200 { bench.drop(:flake, 280) }
  expect bench.shed.any(shed => shed.side is :front)
}

test "whatever lands, no pile is left too steep and no piece is lost" (
  drops: List<(Kind, u16, u8)>,
) {
  var bench = Bench(), landed = 0
  for (kind, x, times) in drops.first_items(8) {
    for _ in 0..Int(times) % 64 {
      bench.drop(kind, Int(x) % 420) catch _ { continue }
      landed += 1
    }

    (ground, raised) = (bench.depths(180), bench.depths(100))
    (ledge, branch) = (raised[..10], raised[10..])

    for i in 1..ground.size { expect (ground[i] - ground[i - 1]).abs() <= 66 }

    // Past each end, there's either an edge or the part of the ground's pile that's above it.
    beyond = ground.map(depth => max(depth - 800, 0))
    for row in [[beyond[9]] + ledge + [beyond[20]], [beyond[29]] + branch + [beyond[50]]] {
      for i in 1..row.size { expect (row[i] - row[i - 1]).abs() <= 66 }
    }

    for i, depth in branch { expect depth - beyond[30 + i] <= 116 }
    expect bench.piles.pieces().size + bench.shed.size == landed
  }
}

test "a pile grows up in front of a low ledge, which doesn't hold it back" {
  var bench = Bench(scene_with(`"ledges": [[[70, 168], [140, 168], [140, 170], [70, 170]]]`))
  for _ in 0..60 { bench.drop(:flake, 66) }
  ground = bench.depths(180)
  expect ground[9] > 120
  for i in 1..ground.size { expect (ground[i] - ground[i - 1]).abs() <= 66 }
}

test "a branch overhead doesn't hold back the pile at a ledge's end" {
  var bench = Bench(scene_with("""
    "ledges": [[[0, 100], [70, 100], [70, 110], [0, 110]]],
    "branches": [[[70, 89], [140, 89], [140, 91], [70, 91]]]
    """))
  for _ in 0..20 { bench.drop(:flake, 66) }
  expect bench.depths(100)[9] <= 66 and bench.shed.size > 0
}

test "a pile on a sloping ledge is no steeper than one on the level" {
  fall = each(-56, -40, -21, -7, 7, 21, 40, 56)
  kind = each(Kind.all)
  var bench =
    Bench(scene_with("\"ledges\": [[[70, 70], [140, {70 + fall}], [140, 130], [70, 130]]]"))
  for i in 0..60 {
    bench.drop(kind, 70 + i * 37 % 70)
    row = bench.piles.columns[10..20].map(column => column[0])
    for k in 1..row.size { expect (row[k].top() - row[k - 1].top()).abs() <= 66 }
    for end in [row[0], row[9]] { expect end.perch.floor - end.top() <= 66 }
  }

  expect bench.shed.any(shed => shed.side == if fall > 0 { Side.right } else { :left })
  expect bench.piles.pieces().size > 0 and bench.piles.pieces().size + bench.shed.size == 60
}

test "a branch sheds at 11.6 pixels deep, measured from any drift that has buried it" {
  var bench = Bench(one_column(`"branches": [[[0, 170], [210, 170], [210, 172], [0, 172]]]`))
  (branch, ground) = (0, 1)
  drift = each(0..20)
  for _ in 0..drift { bench.drop(:flake, 3, level: ground) }

  // The branch is 10 pixels up, and each flake is 2.6 thick.
  buried = max(26 * drift - 100, 0)
  for _ in 0..(buried + 116) / 26 { bench.drop(:flake, 3, level: branch) }
  expect bench.shed.is_empty()
  bench.drop(:flake, 3, level: branch)
  expect bench.shed.size > 0 and 60 < bench.depths(170)[0] - buried <= 86
}

test "as a drift rises and slides away, no branch holds more than 11.6 pixels above it" (
  height: Height,
  drops: List<(Bool, u8)>,
) {
  var bench = Bench(scene_with("\"branches\": [{slab(height)}]"))
  for (is_on_branch, x) in drops.first_items(12) {
    for _ in 0..20 {
      bench.drop(:flake, 95 + 7 * (Int(x) % 4), level: Int(not is_on_branch))
      for column in bench.piles.columns[10..20] {
        expect min(column[0].perch.floor, column[1].top()) - column[0].top() <= 116
      }
    }
  }
}

// When things happen in a landing, which is landing.stet's job.

test "a piece doesn't wait in mid-air for the one that it will lie on" {
  var bench = Bench()
  bench.drop(:flake, 25)
  var piece = bench.release(:flake, 25, bench.frame - 2)
  seat = Point { x: 250, y: 1761 }
  expect piece.fly_to(bench.frame - 1, Pose { at: seat })
  onward = Pose { at: Point { ..seat, y: 1800 } }
  expect bench.piles.land(
    Spot { column: 3, level: 0 },
    piece,
    bench.frame,
    onward,
    _ => true,
  ) fails :no_room
}

test "a stack can't lean on neighbors that only arrive a minute later" {
  var bench = Bench()
  for x in [18, 32] { bench.drop(:flake, x, frame: 700) }
  for frame in 100..103 {
    bench.drop(:flake, 25, frame: frame) catch _ {}
  }

  expect bench.depths(180)[3] <= 66
}

test "a branch's pile can't be held up by a drift that only arrives a minute later" {
  var bench = Bench(one_column(`"branches": [[[0, 170], [210, 170], [210, 172], [0, 172]]]`))
  for _ in 0..10 { bench.drop(:flake, 3, level: 1) }
  for frame in 100..106 {
    bench.drop(:flake, 3, frame: frame) catch _ {}
  }

  expect bench.depths(170)[0] <= 116
}

test "nothing moves before the landing that sets it off" {
  var bench = Bench(scene_with("\"ledges\": [{slab(8)}], \"branches\": [{slab(1)}]"))
  for (kind, x) in [(Kind.leaf, 102), (Kind.seed, 140)] {
    for _ in 0..40 {
      earlier = bench.piles.columns.flat_map(column => column.map(stack => stack.changed_at))
      bench.drop(kind, x)
      later = bench.piles.columns.flat_map(column => column.map(stack => stack.changed_at))
      for i, changed_at in later { expect changed_at == earlier[i] or changed_at > bench.frame }
    }
  }
}

// Landings that are refused.

test "a landing is undone if a piece that it sheds has no clear way down" {
  var bench = Bench()
  for _ in 0..200 {
    earlier = copy bench.piles.columns
    bench.drop(:flake, 105, max_shed: 0) catch refusal {
      expect refusal == :no_clear_path and bench.piles.columns == earlier
      return
    }
  }

  panic("the ledge never filled")
}

test "whatever is refused, and however late in an avalanche, the piles are left as they were" (
  drops: List<(Kind, u16, u8)>,
) {
  var bench = Bench()
  for (kind, x, times) in drops.first_items(8) {
    for i in 0..Int(times) % 64 {
      earlier = copy bench.piles.columns
      bench.drop(kind, Int(x) % 420, max_shed: i % 4) catch _ {
        expect bench.piles.columns == earlier
      }
    }
  }
}

test "a pile beside the greeting doesn't slide into it" {
  var bench = Bench(), refused = 0
  for _ in 0..50 {
    bench.drop(:flake, 367) catch :no_clear_path { refused += 1 }
  }

  expect refused > 0
  expect bench.piles.pieces()
    .all(piece => piece.latest().pose.at.x + piece.look.radius <= 380 * pixel)
}
