import ./geometry { Box }
import ./piece { Kind, Look, Stage }

fn falling(kind: Kind) -> Piece {
  stage = Stage {
    picture: Box { left: 0, top: 0, right: 2000, bottom: 2000 },
    greeting: Box { left: 700, top: 100, right: 900, bottom: 850 },
    ground: 1000,
  }

  look = Look { kind, radius: kind.smallest, shade: 0 }
  var piece = Piece(0, look, stage, 0, Pose { at: Point { x: 300, y: -200 } })
  expect piece.fly_to(1, Pose { at: Point { x: 300, y: 980 } })
  piece
}

fn Stack.drop_in(edit self, kind: Kind, frame: Frame) -> Bool {
  piece = falling(kind)
  @put(piece, frame, Pose { at: @seat(piece, 0) })
}

test "pieces stack by their thickness, and leave from the top" {
  var stack = Stack(Perch { x: 300, floor: 1000, surface: :ledge })
  expect stack.drop_in(:leaf, 2) and stack.drop_in(:flake, 2)
  expect stack.pieces.map(piece => piece.latest().pose.at)
    == [Point { x: 270, y: 982 }, Point { x: 270, y: 951 }]
  expect stack.lift(3).look.kind == :flake
  expect stack.top() == 964
}

test "a stack under the greeting stops growing before it gets there" {
  var stack = Stack(Perch { x: 800, floor: 1000, surface: :ground })
  for frame in 2..20 { _ = stack.drop_in(:flake, frame) }
  expect stack.pieces.size == 4
}

test "every piece is large enough to touch what it rests on" {
  kind = each(Kind.all)
  expect kind.leeway.pow(2) + kind.half_thickness.pow(2) < kind.smallest.pow(2)
}

// The smallest seed's hub, as it lies, is an ellipse 57 wide and 29 high. The wing may point
// anywhere.
test "two seeds touch, from whichever sides they come down on a stack" {
  var stack = Stack(Perch { x: 300, floor: 1000, surface: :ledge })
  for x in [0, 600] {
    seed = falling(:seed)
    expect stack.put(seed, 2, Pose { at: stack.seat(seed, x) })
  }

  (lower, upper) = (stack.pieces[0].latest().pose.at, stack.pieces[1].latest().pose.at)
  expect (F64(upper.x - lower.x) / 57.0).hypot(F64(upper.y - lower.y) / 29.0) <= 1.0
}

test "a piece that no stack takes falls as far as the ground, and rests there in the picture" {
  kind = each(Kind.all)
  (x, kept_to) = each((320, 320), (-30, 0), (-900, 0))
  var piece = falling(kind)
  y = 1000 - kind.half_thickness
  expect fall_in_front(edit piece, 2, Pose { at: Point { x: 310, y: y - 1 } })
  expect piece.latest().phase is :falling
  expect fall_in_front(edit piece, 3, Pose { at: Point { x, y: each(y, 1500) } })
  expect piece.latest().phase is :resting and piece.latest().pose.at == Point { x: kept_to, y }
}

test "a piece that no stack takes can't rest where it would cover the greeting" {
  var piece = falling(:seed)
  expect not fall_in_front(edit piece, 2, Pose { at: Point { x: 800, y: 1100 } })
  expect piece == falling(:seed)
}
