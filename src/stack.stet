// The pieces that rest on one perch, one on top of another. A pile is a row of stacks. A piece
// that no stack takes rests on the ground, by itself.
import ./card { Card }
import ./geometry { Coordinate, Point }
import ./piece { Frame, Piece, Pose, Stage }
import ./terrain { Perch, is_on_scenery }

pub type Stack {
  pub readonly perch: Perch,
  pub readonly pieces: List<Frozen<Piece>> = [],  // from the bottom up
  pub readonly changed_at: Frame = 0,             // when a piece last came or went
}
  claim every piece in @pieces {
    piece.latest().phase is :resting
      and piece.latest().frame <= @changed_at
      and upper_side(piece) < @perch.floor
      and (piece.latest().pose.at.x - @perch.x).abs() <= piece.look.kind.leeway
  }

  // The lowest piece lies on the perch. Every other lies on the one below, which got there first.
  claim if @pieces.size > 0 { underside(@pieces[0]) == @perch.floor }
  claim every i in 1..@pieces.size {
    underside(@pieces[i]) == upper_side(@pieces[i - 1])
      and @pieces[i].latest().frame >= @pieces[i - 1].latest().frame
  }

// Names a stack. Level 0 is its column's highest.
pub data Spot { column: Size, level: Size }

fn underside(piece: Piece) -> Int { piece.latest().pose.at.y + piece.look.kind.half_thickness }
fn upper_side(piece: Piece) -> Int { piece.latest().pose.at.y - piece.look.kind.half_thickness }

// Whether a piece lies on the card's ground, on the top of a ledge or a branch, or on one of
// `others`.
pub spec fn is_supported(piece: Piece, card: Card, others: [Piece]) -> Bool {
  (any perch: Perch { is_on_scenery(card, perch) and lies_at(piece, perch) })
    or any other in others { lies_on(piece, other) }
}

pub spec fn lies_at(piece: Piece, perch: Perch) -> Bool {
  underside(piece) == perch.floor and (piece.latest().pose.at.x - perch.x).abs() <= 30
}

pub spec fn lies_on_the_ground(piece: Piece) -> Bool {
  piece.latest().phase is :resting
    and underside(piece) == piece.stage.ground
    and piece.stage.picture.left <= piece.latest().pose.at.x <= piece.stage.picture.right
}

pub spec fn lies_on(piece: Piece, other: Piece) -> Bool {
  other.latest().phase is :resting
    and other.latest().frame <= piece.latest().frame
    and underside(piece) == upper_side(other)
    and (piece.latest().pose.at.x - other.latest().pose.at.x).abs() <= 60
}

pub proof fn supports_its_pieces(stack: Stack, card: Card, all: [Piece]) {
  require is_on_scenery(card, stack.perch), every piece in stack.pieces { all.has(piece.value) }
  claim every piece in stack.pieces { is_supported(piece.value, card, all) }

  prove every i in 0..stack.pieces.size { is_supported(stack.pieces[i].value, card, all) } by {
    prove if i > 0 { lies_on(stack.pieces[i].value, stack.pieces[i - 1].value) }
  }
}

pub proof fn the_ground_supports(piece: Piece, card: Card, others: [Piece]) {
  require lies_on_the_ground(piece), piece.stage.ground == card.ground
  claim is_supported(piece, card, others)

  perch = Perch { x: piece.latest().pose.at.x, floor: card.ground, surface: :ground }
  prove is_on_scenery(card, perch) and lies_at(piece, perch)
}

pub fn Stack.new(perch: Perch) -> Stack { Stack { perch } }

pub spec fn Stack.copies(self, number: Int) -> Int {
  @pieces.count(piece => piece.number == number)
}

// The y that the next piece would lie on.
pub fn Stack.top(self) -> Int {
  if @pieces.last() is some(piece) { upper_side(piece) } else { @perch.floor }
}

// Where this piece would lie, as near to `x` as it can.
pub fn Stack.seat(self, piece: Piece, x: Coordinate) -> Point {
  leeway = piece.look.kind.leeway
  Point {
    x: x.clamp(@perch.x - leeway, @perch.x + leeway),
    y: @top() - piece.look.kind.half_thickness,
  }
}

// Has a falling piece move to its seat, and returns true, unless that would cover the greeting or
// miss the deadline.
pub fn Stack.put(edit self, take piece: Piece, frame: Frame, pose: Pose) -> Bool {
  require frame >= @changed_at, pose.at == @seat(piece, pose.at.x)
  claim result == (old piece).can_reach(pose.at, frame)
  claim if not result { self == old self }
  claim if result {
    @pieces.size == old @pieces.size + 1 and @changed_at == frame
  }

  claim @pieces[..old @pieces.size] == old @pieces
  claim every n: Int {
    @copies(n) == (old self).copies(n) + Int(result and (old piece).number == n)
  }

  if not piece.come_to_rest(frame, pose) { return false }
  @pieces.push(Frozen.of(piece))
  @changed_at = frame
  true
}

// Sets the top piece moving. Whatever lay on it left in an earlier frame, so nothing is ever left
// without support.
pub fn Stack.lift(edit self, frame: Frame) -> Piece {
  require @pieces.size > 0, frame > @changed_at
  claim @pieces == (old @pieces)[..old @pieces.size - 1] and @changed_at == frame
  claim result.latest().phase is :falling and result.latest().frame == frame
  claim every n: Int { @copies(n) + Int(result.number == n) == (old self).copies(n) }

  var piece = (@pieces.pop() else panic("the stack has a piece")).value
  piece.set_off(frame)
  @changed_at = frame
  piece
}

// Moves a shed piece on by a step that no pile has taken, and returns true, unless that would cover
// the greeting or miss the deadline. If it gets to the ground, it rests there, in front of the
// stacks and in none of them.
pub fn fall_in_front(edit piece: Piece, frame: Frame, pose: Pose) -> Bool {
  claim piece.number == old piece.number
  claim if result and piece.latest().phase is :resting { lies_on_the_ground(piece) }

  Stage { picture, ground, .. } = piece.stage
  y = ground - piece.look.kind.half_thickness
  if pose.at.y < y { return piece.fly_to(frame, pose) }

  // Like a stack, the ground takes a piece that's leaving by the side, and keeps it in the picture.
  seat = Point { x: pose.at.x.clamp(picture.left, picture.right), y }
  piece.come_to_rest(frame, lying(piece, pose, seat))
}

// A leaf or a seed flattens out as it settles.
pub fn lying(piece: Piece, pose: Pose, seat: Point) -> Pose {
  face = if piece.look.kind is :leaf { 58 } else { pose.face }
  Pose { at: seat, tilt: pose.tilt / 2, face, spin: pose.spin }
}
