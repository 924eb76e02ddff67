// All the card's stacks, and what happens when a piece comes down on one.
import ./card { Card }
import ./geometry { Point, pixel }
import ./piece { Frame, Piece, Pose }
import ./stack { Stack }
import ./terrain { column_width, largest_step }

// How far a piece that meets the side of a pile can tumble up onto it, in all and in one frame.
const longest_climb = 18 * pixel
const climb_per_frame = 6 * pixel

// How many frames a landing can be drawn out, while the stack is still changing.
const longest_wait = 4

// Names a stack. Level 0 is its column's highest.
pub data Spot { column: Size, level: Size }

// Why a piece can't land.
pub type Refusal = covers_greeting | no_room

pub type Piles { columns: List<List<Stack>> }

pub fn Piles.new(card: Card) -> Piles {
  Piles { columns: terrain.perches(card).map(column => column.map(perch => Stack(perch))) }
}

fn Piles.at(self, spot: Spot) -> read Stack { @columns[spot.column][spot.level] }

pub fn Piles.pieces(self) -> List<Piece> {
  @columns.flat_map(column => column.flat_map(stack => stack.pieces.map(piece => piece.value)))
}

// Returns the stack that a piece would come down on, if its next step were to `to`.
pub fn Piles.in_the_way(self, piece: Piece, to: Point) -> Spot? {
  // A piece that's partly out of the picture meets the column at the edge.
  column = (to.x / column_width).clamp(0, @columns.size - 1)
  from = piece.latest().pose.at
  level = try @columns[column].find_where(stack => {
    from.y <= stack.perch.floor + largest_step
      and to.y + piece.look.kind.half_thickness >= stack.top()
  })

  Spot { column, level }
}

// Lands a piece whose next step, to `pose` in `frame`, has met this stack. If that's refused,
// nothing has changed.
pub fn Piles.land(edit self, spot: Spot, piece: Piece, frame: Frame, pose: Pose) {
  stack = @at(spot)
  seat = stack.seat(piece, pose.at.x)
  climb = max(piece.latest().pose.at.y - seat.y, 0)
  if climb > longest_climb or stack.changed_at > frame + longest_wait { fail Refusal.no_room }

  arrival = max(frame + climb / climb_per_frame, stack.changed_at)
  @put(spot, piece, arrival, lying(piece, pose, seat))
}

fn Piles.put(edit self, spot: Spot, take piece: Piece, frame: Frame, pose: Pose) {
  if not piece.stage.picture.holds(pose.at) { fail Refusal.no_room }
  if not @columns[spot.column][spot.level].put(piece, frame, pose) { fail Refusal.covers_greeting }
}

// A leaf or a seed flattens out as it settles.
fn lying(piece: Piece, pose: Pose, seat: Point) -> Pose {
  face = if piece.look.kind is :leaf { 58 } else { pose.face }
  Pose { at: seat, tilt: pose.tilt / 2, face, spin: pose.spin }
}
