// Plays out one landing and the avalanche that it starts, so that all of it can be undone.
import ./geometry { pixel }
import ./lane { Lane }
import ./piece { Frame, Piece, Pose }
import ./stability { has_spot, is_deeper_than, is_near, is_on_a_branch, is_stable, only_unsettles }
import ./stack { Spot, Stack, lying }
import ./steepness { Side, at_rest, failing_side, slope_of }
import ./terrain { column_width, largest_step }

// How far a piece that meets the side of a pile can tumble up onto it, in all and in one frame.
const longest_climb = 18 * pixel
const climb_per_frame = 6 * pixel

// How many frames a landing can be drawn out, while the stack is still changing.
const longest_wait = 4

// How many frames a landing can be behind the stacks around it. A release that's tried again starts
// in the past, when they weren't yet as they are now.
const longest_lag = 10

const slide_frames = 2

// A piece that has just gone over an edge. Its lane keeps it from landing again where it was, or
// any higher, so it can't go round for ever.
pub data Shed { piece: Piece, side: Side, lane: Lane }

// Why a piece can't land. A path isn't clear if it covers the greeting or misses the deadline.
pub type Refusal = no_clear_path | no_room

// The stacks while a landing is played out, when some may be too steep.
pub type Landing {
  columns: List<List<Stack>>,
  before: Map<Spot, Stack> = Map(),  // how the stacks were that it has changed
  shed: List<Shed> = [],
  original: ProofOnly<List<List<Stack>>>,
}
  claim every spot: Spot {
    if has_spot(@original, spot) and has_spot(@columns, spot) {
      @columns[spot.column][spot.level].perch == @original[spot.column][spot.level].perch
    }
  }

  // It can always be undone: each stack is either as it was, or has been remembered.
  claim has_same_spots(@columns, @original)
  claim every spot, stack in @before {
    has_spot(@original, spot) and stack == @original[spot.column][spot.level]
  }
  claim every spot: Spot {
    if has_spot(@original, spot) and not @before.has(spot) {
      @columns[spot.column][spot.level] == @original[spot.column][spot.level]
    }
  }

spec fn has_same_spots(a: [List<Stack>], b: [List<Stack>]) -> Bool {
  a.size == b.size and every column in 0..a.size { a[column].size == b[column].size }
}

pub spec fn copies_in_stacks(columns: [List<Stack>], number: Int) -> Int {
  columns.sum(column => column.sum(stack => stack.copies(number)))
}

pub spec fn copies_shed(sheds: [Shed], number: Int) -> Int {
  sheds.count(shed => shed.piece.number == number)
}

spec fn is_in_doubt(columns: [List<Stack>], spot: Spot, changed: Spot) -> Bool {
  has_spot(columns, spot) and (spot.column != changed.column or is_on_a_branch(columns, spot))
}

spec fn Landing.copies(self, number: Int) -> Int {
  copies_in_stacks(@columns, number) + copies_shed(@shed, number)
}

pub fn Landing.new(take columns: List<List<Stack>>) -> Landing {
  spec original = columns
  Landing { columns, original: proof_only(original) }
}

// Lands a piece on this stack, and then sheds until no pile is too steep. If any part is refused,
// the stacks are left as they were at that point, for `undo`.
pub fn Landing.play_out(
  edit self,
  spot: Spot,
  piece: Piece,
  frame: Frame,
  pose: Pose,
  launch: fn(Shed) -> Bool,
) {
  proved require every other: Spot { is_stable(@columns, other) }

  @touch_down(spot, piece, frame, pose)
  @settle(spot, frame, launch)
  if @depends_on_change_after(frame + longest_lag) { fail Refusal.no_room }
}

// Returns the stacks as the landing has left them, and the pieces that it shed.
pub fn Landing.keep(take self) -> (List<List<Stack>>, List<Shed>) {
  Landing { columns, shed, .. } = take self
  (columns, shed)
}

// Returns the stacks as they were before the landing.
pub fn Landing.undo(take self) -> List<List<Stack>> {
  claim result == (old self).original

  spec original = @original
  Landing { columns: changed, before, .. } = take self
  var columns = changed
  for spot, stack in before {
    invariant every other: Spot {
      if has_spot(original, other) and not _rest.has(other) {
        columns[other.column][other.level] == original[other.column][other.level]
      }
    }

    columns[spot.column][spot.level] = stack
  }

  prove every column in 0..columns.size { columns[column] == original[column] } by {
    prove every level in 0..columns[column].size {
      columns[column][level] == original[column][level]
    } by {
      prove has_spot(original, Spot { column, level })
    }
  }

  columns
}

fn Landing.at(self, spot: Spot) -> read Stack { @columns[spot.column][spot.level] }

fn Landing.touch_down(edit self, spot: Spot, piece: Piece, frame: Frame, pose: Pose) {
  claim only_unsettles(@columns, old @columns, spot, spot)
  claim if succeeds {
    every n: Int { @copies(n) == (old self).copies(n) + Int(piece.number == n) }
  }

  stack = @at(spot)
  seat = stack.seat(piece, pose.at.x)
  climb = max(piece.latest().pose.at.y - seat.y, 0)
  if climb > longest_climb or stack.changed_at > frame + longest_wait { fail Refusal.no_room }

  // A piece that's already at its seat would hang there until the stack was ready for it.
  if seat == piece.latest().pose.at { fail Refusal.no_room }

  arrival = max(frame + climb / climb_per_frame, stack.changed_at)
  @put(spot, piece, arrival, lying(piece, pose, seat))
}

// Sheds from this stack, and from any others that become too steep, until none is. Nothing moves
// until after `frame`.
fn Landing.settle(edit self, start: Spot, frame: Frame, launch: fn(Shed) -> Bool) {
  proved require every spot: Spot { is_stable(@columns, spot) or is_near(@columns, spot, start) }
  claim if succeeds {
    every spot: Spot { is_stable(@columns, spot) }
  }

  claim if succeeds {
    every n: Int { @copies(n) == (old self).copies(n) }
  }

  var unsure = Deque<Spot>()
  @doubt(start, edit unsure)
  while unsure.pop_front() is some(spot) {
    invariant every other: Spot { is_stable(@columns, other) or unsure.items().has(other) }

    side = failing_side(@columns, spot) else continue
    while slope_of(@columns, spot, side) is some(slope) and slope.drop > at_rest {
      invariant every other: Spot {
        is_stable(@columns, other) or unsure.items().has(other) or is_near(@columns, other, spot)
      }

      if slope.onto is some(next) {
        @slide(spot, next, side, frame)
        @doubt(next, edit unsure)
      } else {
        @spill(spot, side, frame, launch)
      }
    }

    @doubt(spot, edit unsure)
  }
}

// Whether any stack that has been changed is beside one that only took its shape after this frame.
// Until then the film would show a pile that nothing had measured. A branch's stack is measured
// against those in its own column too.
fn Landing.depends_on_change_after(self, frame: Int) -> Bool {
  for spot, _ in @before {
    for column in spot.column - 1..=spot.column + 1 {
      neighbors = @columns.get(column) else continue
      for level, neighbor in neighbors {
        has_branch = @at(spot).perch.surface is :branch or neighbor.perch.surface is :branch
        if column == spot.column and not has_branch { continue }
        earlier = @before.get(Spot { column, level }) else neighbor
        if earlier.changed_at > frame and are_abreast(@at(spot), neighbor) { return true }
      }
    }
  }

  false
}

// Whether two stacks reach each other's heights, so that one may lean on the other.
fn are_abreast(a: Stack, b: Stack) -> Bool {
  max(a.top(), b.top()) <= min(a.perch.floor, b.perch.floor) + largest_step
}

// Lists the stacks that a change to this one may have made too steep.
fn Landing.doubt(self, spot: Spot, edit unsure: Deque<Spot>) {
  claim every other: Spot {
    if (old unsure).items().has(other)
        or (has_spot(@columns, other) and is_near(@columns, other, spot)) {
      unsure.items().has(other)
    }
  }

  unsure.push_back(spot)
  @doubt_column(spot.column - 1, spot, edit unsure)
  @doubt_column(spot.column + 1, spot, edit unsure)
  @doubt_column(spot.column, spot, edit unsure)
}

// Lists every stack in a column beside the one that `changed`. In its own column only a branch's
// pile is in doubt, since a drift that has slid away may have left that too deep.
fn Landing.doubt_column(self, column: Int, changed: Spot, edit unsure: Deque<Spot>) {
  claim every other: Spot {
    if (old unsure).items().has(other)
        or (other.column == column and is_in_doubt(@columns, other, changed)) {
      unsure.items().has(other)
    }
  }

  stacks = @columns.get(column) else return
  for level, stack in stacks {
    invariant every other: Spot {
      if (old unsure).items().has(other)
          or (other.column == column
            and other.level < level
            and is_in_doubt(@columns, other, changed)) {
        unsure.items().has(other)
      }
    }

    if column != changed.column or stack.perch.surface is :branch {
      unsure.push_back(Spot { column, level })
    }
  }
}

fn Landing.slide(edit self, from: Spot, onto: Spot, side: Side, after: Frame) {
  claim only_unsettles(@columns, old @columns, from, onto)
  claim if succeeds {
    every n: Int { @copies(n) == (old self).copies(n) }
  }

  start = max(max(@at(from).changed_at, after), @at(onto).changed_at - slide_frames) + 1
  piece = @lift(from, start)
  pose = piece.latest().pose
  seat = @at(onto).seat(piece, pose.at.x + side.step * column_width)
  @put(onto, piece, start + slide_frames, Pose { ..pose, at: seat })
}

fn Landing.spill(edit self, from: Spot, side: Side, after: Frame, launch: fn(Shed) -> Bool) {
  // Nothing goes over the front of a pile that's shallow, or that a drift is holding up.
  proved require if side is :front { is_deeper_than(@columns, from, 86) }
  claim only_unsettles(@columns, old @columns, from, from)
  claim if succeeds {
    every n: Int { @copies(n) == (old self).copies(n) }
  }

  piece = @lift(from, max(@at(from).changed_at, after) + 1)
  lane = Lane.below(@at(from).top(), @at(from).perch)
  shed = Shed { piece, side, lane }
  if not launch(shed) { fail Refusal.no_clear_path }
  @shed.push(shed)
}

fn Landing.remember(edit self, spot: Spot) {
  if not @before.has(spot) { @before[spot] = @columns[spot.column][spot.level] }
}

fn Landing.lift(edit self, spot: Spot, frame: Frame) -> Piece {
  claim only_unsettles(@columns, old @columns, spot, spot)
  claim every n: Int { @copies(n) + Int(result.number == n) == (old self).copies(n) }

  @remember(spot)
  @columns[spot.column][spot.level].lift(frame)
}

fn Landing.put(edit self, spot: Spot, take piece: Piece, frame: Frame, pose: Pose) {
  claim only_unsettles(@columns, old @columns, spot, spot)
  claim if succeeds {
    every n: Int {
      @copies(n) == (old self).copies(n) + Int((old piece).number == n)
    }
  }

  if not piece.stage.picture.holds(pose.at) { fail Refusal.no_room }
  @remember(spot)
  if not @columns[spot.column][spot.level].put(piece, frame, pose) { fail Refusal.no_clear_path }
}
