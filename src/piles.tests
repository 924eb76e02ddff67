import ./geometry { Box }
import ./piece { Kind, Look, Stage }

// A ledge at y = 100 from x = 70 to 140, a branch at y = 100 from 210 to 350, and the ground
// at 180.
fn scene() -> Card {
  card.parse("""
    \{"width": 420, "height": 200, "ground": 20, "mix": \{\},
     "greeting": \{"text": "", "x": 380, "y": 150, "width": 40, "height": 30\},
     "ledges": [[[70, 100], [140, 100], [140, 110], [70, 110]]],
     "branches": [[[210, 100], [350, 100], [350, 104], [210, 104]]]\}
    """)
}

type Bench {
  piles: Piles = Piles(scene()),
  card: Card = scene(),
  frame: Frame = 0,
  shed: List<Shed> = [],
}

// Drops a piece straight down from `x`, long after the last one.
fn Bench.drop(edit self, kind: Kind, x: Int, may_shed: Bool = true) {
  picture = Box { left: 0, top: 0, right: @card.width, bottom: @card.height }
  look = Look { kind, radius: kind.smallest, shade: 0 }
  @frame += 1000
  above = Pose { at: Point { x: x * pixel, y: -200 } }
  piece = Piece(look, Stage { picture, greeting: @card.greeting }, @frame, above)
  to = Point { x: x * pixel, y: 2000 }
  spot = @piles.in_the_way(piece, to, :among_branches) else panic("there's always the ground")
  var launched = List<Shed>()
  @piles.land(spot, piece, @frame + 1, Pose { at: to }, shed => {
    launched.push(shed)
    may_shed
  })

  @shed.append(launched)
}

fn Bench.depths(self, floor: Int) -> List<Int> {
  @piles.columns.flat_map(column => {
    column
      .filter(stack => stack.perch.floor == floor * pixel)
      .map(stack => floor * pixel - stack.top())
  })
}

test "no piece is thicker than a slope at rest" {
  expect 2 * each(Kind.all).half_thickness <= at_rest
}

test "two flakes stand, and a third slides off" {
  var bench = Bench {}
  for _ in 0..2 { bench.drop(:flake, 25) }
  expect bench.depths(180)[2..5] == [0, 52, 0]
  bench.drop(:flake, 25)
  expect bench.depths(180)[2..5] == [0, 52, 26]
}

test "a ledge sheds over both of its ends, and a branch over its front too" {
  var bench = Bench {}
  for i in 0..200 { bench.drop(:flake, 70 + i * 37 % 70) }
  expect Side.all.map(side => bench.shed.any(shed => shed.side == side)) == [true, true, false]
  for _ in 0..200 { bench.drop(:flake, 280) }
  expect bench.shed.any(shed => shed.side is :front)
}

test "whatever lands, no pile is left too steep and no piece is lost" (
  drops: List<(Kind, u16, u8)>,
) {
  var bench = Bench {}, landed = 0
  for (kind, x, times) in drops.first_items(8) {
    for _ in 0..Int(times) % 64 {
      bench.drop(kind, Int(x) % 420) catch _ { continue }
      landed += 1
    }

    (ground, raised) = (bench.depths(180), bench.depths(100))
    (ledge, branch) = (raised[..10], raised[10..])

    // The end of the ledge or the branch holds back a pile on the ground that has grown up to it.
    for high in 0..ground.size {
      for low in [max(high - 1, 0), min(high + 1, ground.size - 1)] {
        is_held_back = ground[high] >= 740 and low is 10..=19 | 30..=49
        expect is_held_back or ground[high] - ground[low] <= 66
      }
    }

    // Past each end, there's either an edge or the part of the ground's pile that's above it.
    beyond = ground.map(depth => max(depth - 800, 0))
    for row in [[beyond[9]] + ledge + [beyond[20]], [beyond[29]] + branch + [beyond[50]]] {
      for i in 1..row.size { expect (row[i] - row[i - 1]).abs() <= 66 }
    }

    expect branch.all(depth => depth <= 116)
    expect bench.piles.pieces().size + bench.shed.size == landed
  }
}

test "a landing is undone if a piece that it sheds has no clear way down" {
  var bench = Bench {}
  for _ in 0..200 {
    earlier = copy bench.piles.columns
    bench.drop(:flake, 105, may_shed: false) catch refusal {
      expect refusal == :covers_greeting and bench.piles.columns == earlier
      return
    }
  }

  panic("the ledge never filled")
}

test "a pile beside the greeting doesn't slide into it" {
  var bench = Bench {}, refused = 0
  for _ in 0..50 {
    bench.drop(:flake, 367) catch :covers_greeting { refused += 1 }
  }

  expect refused > 0
  expect bench.piles.pieces()
    .all(piece => piece.latest().pose.at.x + piece.look.radius <= 380 * pixel)
}
