// All the card's stacks, and what happens when a piece comes down on one.
import ./card { Card }
import ./geometry { pixel }
import ./lane { Lane }
import ./piece { Frame, Piece, Pose, copies }
import ./stack { Spot, Stack, is_supported, lying, supports_its_pieces }
import ./terrain { column_width, is_on_scenery, largest_step }

// How far a piece that meets the side of a pile can tumble up onto it, in all and in one frame.
const longest_climb = 18 * pixel
const climb_per_frame = 6 * pixel

// How many frames a landing can be drawn out, while the stack is still changing.
const longest_wait = 4

// How many frames a landing can be behind the stacks around it. A release that's tried again starts
// in the past, when they weren't yet as they are now.
const longest_lag = 10

// A stack starts to shed when it stands `too_steep` above the next one, and goes on until it's down
// to `at_rest`. The gap between them is what makes an avalanche. No piece is thicker than
// `at_rest`, so each one that moves ends up lower, and every avalanche ends.
const too_steep = 66
const at_rest = 36

// A branch is narrow, so a pile on it is also steep from front to back, once it's deeper than this.
// Where a pile from below has buried the branch, the depth is measured from that pile.
const branch_hold = 5 * pixel

const slide_frames = 2

pub table Side | step: Int {
  left         | -1
  right        | 1
  front        | 0
}

// A piece that has just gone over an edge. Its lane keeps it from landing again where it was, or
// any higher, so it can't go round for ever.
pub data Shed { piece: Piece, side: Side, lane: Lane }

// Why a piece can't land. A path isn't clear if it covers the greeting or misses the deadline.
pub type Refusal = no_clear_path | no_room

pub type Piles { pub readonly columns: List<List<Stack>>, pub readonly card: ProofOnly<Card> }
  claim every column in @columns {
    every stack in column { is_on_scenery(@card, stack.perch) }
  }

  // Between landings, no pile is too steep.
  claim every spot: Spot { is_stable(@columns, spot) }

// The numbers in these claims are those of NOTES.md, and not the constants that the code goes by.
spec fn is_stable(columns: [List<Stack>], spot: Spot) -> Bool {
  if not has_spot(columns, spot) { return true }
  stack = columns[spot.column][spot.level]
  (stack.perch.surface is not :branch or not is_deeper_than(columns, spot, 116))
    and (spot.column == 0 or is_gentle_toward(stack, columns[spot.column - 1]))
    and (spot.column == columns.size - 1 or is_gentle_toward(stack, columns[spot.column + 1]))
}

spec fn is_gentle_toward(stack: Stack, neighbors: [Stack]) -> Bool {
  floor = stack.perch.floor
  if any other in neighbors { (other.perch.floor - floor).abs() <= 60 } {
    every other in neighbors {
      if (other.perch.floor - floor).abs() <= 60 { other.top() - stack.top() <= 66 }
    }
  } else {
    // Its surface ends here, unless a pile from below has buried the end.
    floor - stack.top() <= 66 or any other in neighbors {
      other.perch.floor > floor and other.top() - stack.top() <= 66
    }
  }
}

// Whether a stack stands more than `depth` above its own floor, and above every pile from below.
spec fn is_deeper_than(columns: [List<Stack>], spot: Spot, depth: Int) -> Bool {
  if not has_spot(columns, spot) { return false }
  stack = columns[spot.column][spot.level]
  stack.perch.floor - stack.top() > depth and every other in columns[spot.column] {
    if other.perch.floor > stack.perch.floor { other.top() - stack.top() > depth }
  }
}

// Whether a change to the stack at `changed` could make the one at `spot` too steep.
spec fn is_near(columns: [List<Stack>], spot: Spot, changed: Spot) -> Bool {
  spot == changed
    or (spot.column - changed.column).abs() == 1
    or (spot.column == changed.column and is_on_a_branch(columns, spot))
}

spec fn is_on_a_branch(columns: [List<Stack>], spot: Spot) -> Bool {
  has_spot(columns, spot) and columns[spot.column][spot.level].perch.surface is :branch
}

spec fn only_unsettles(after: [List<Stack>], before: [List<Stack>], a: Spot, b: Spot) -> Bool {
  every spot: Spot {
    if is_stable(before, spot) {
      is_stable(after, spot) or is_near(after, spot, a) or is_near(after, spot, b)
    }
  }
}

spec fn copies_in_stacks(columns: [List<Stack>], number: Int) -> Int {
  columns.sum(column => column.sum(stack => stack.copies(number)))
}

pub spec fn copies_shed(sheds: [Shed], number: Int) -> Int {
  sheds.count(shed => shed.piece.number == number)
}

pub spec fn Piles.copies(self, number: Int) -> Int { copies_in_stacks(@columns, number) }

pub fn Piles.new(card: Card) -> Piles {
  claim every n: Int { result.copies(n) == 0 }
  claim identical(result.card, card)

  columns = terrain.perches(card).map(column => column.map(perch => Stack(perch)))
  Piles { columns, card: proof_only(card) }
}

pub fn Piles.pieces(self) -> List<Piece> {
  claim every piece in result {
    piece.latest().phase is :resting and is_supported(piece, @card, result)
  }

  claim every n: Int { copies(result, n) == @copies(n) }

  var all = List<Piece>()
  for at, column in @columns {
    for level, stack in column {
      invariant every n: Int {
        copies(all, n)
          == copies_in_stacks(@columns[..at], n) + column[..level].sum(done => done.copies(n))
      }

      all.append(stack.pieces.map(piece => piece.value))
      proof supports_its_pieces(stack, @card, all)
    }
  }

  all
}

// Lands a piece whose next step, to `pose` in `frame`, has met this stack, and plays out any
// avalanche that follows. `launch` is shown each piece that goes over an edge, and says whether it
// has a clear way down. Those pieces are returned, in the same order. If any part is refused, so is
// the whole, and nothing has changed.
pub fn Piles.land(
  edit self,
  spot: Spot,
  piece: Piece,
  frame: Frame,
  pose: Pose,
  launch: fn(Shed) -> Bool,
) -> List<Shed> {
  claim if fails { identical(self, old self) }
  claim if succeeds {
    every n: Int {
      @copies(n) + copies_shed(result, n) == (old self).copies(n) + Int(piece.number == n)
    }
  }

  claim identical(@card, old @card)

  // Nothing is set moving until after the step that causes it.
  claim before Stack.lift(_, start) { start > frame }

  spec original = @columns
  var landing = Landing { columns: replace(edit @columns, []), original: proof_only(original) }
  {
    landing.touch_down(spot, piece, frame, pose)
    landing.settle(spot, frame, launch)
    if landing.depends_on_change_after(frame + longest_lag) { fail Refusal.no_room }
  } catch refusal {
    @columns = landing.undo()
    fail refusal
  }

  Landing { columns, shed, .. } = take landing
  @columns = columns
  shed
}

// The stacks while a landing is played out, when some may be too steep.
type Landing {
  columns: List<List<Stack>>,
  before: Map<Spot, Stack> = Map(),  // how the stacks were that it has changed
  shed: List<Shed> = [],
  original: ProofOnly<List<List<Stack>>>,
}
  claim every spot: Spot {
    if has_spot(@original, spot) and has_spot(@columns, spot) {
      @columns[spot.column][spot.level].perch == @original[spot.column][spot.level].perch
    }
  }

  // It can always be undone: each stack is either as it was, or has been remembered.
  claim has_same_spots(@columns, @original)
  claim every spot, stack in @before {
    has_spot(@original, spot) and stack == @original[spot.column][spot.level]
  }
  claim every spot: Spot {
    if has_spot(@original, spot) and not @before.has(spot) {
      @columns[spot.column][spot.level] == @original[spot.column][spot.level]
    }
  }

spec fn has_spot(columns: [List<Stack>], spot: Spot) -> Bool {
  spot.column < columns.size and spot.level < columns[spot.column].size
}

spec fn has_same_spots(a: [List<Stack>], b: [List<Stack>]) -> Bool {
  a.size == b.size and every column in 0..a.size { a[column].size == b[column].size }
}

spec fn Landing.copies(self, number: Int) -> Int {
  copies_in_stacks(@columns, number) + copies_shed(@shed, number)
}

fn Landing.at(self, spot: Spot) -> read Stack { @columns[spot.column][spot.level] }

fn Landing.undo(take self) -> List<List<Stack>> {
  claim result == (old self).original

  spec original = @original
  Landing { columns: changed, before, .. } = take self
  var columns = changed
  for spot, stack in before {
    invariant every other: Spot {
      if has_spot(original, other) and not _rest.has(other) {
        columns[other.column][other.level] == original[other.column][other.level]
      }
    }

    columns[spot.column][spot.level] = stack
  }

  prove every column in 0..columns.size { columns[column] == original[column] } by {
    prove every level in 0..columns[column].size {
      columns[column][level] == original[column][level]
    } by {
      prove has_spot(original, Spot { column, level })
    }
  }

  columns
}

fn Landing.touch_down(edit self, spot: Spot, piece: Piece, frame: Frame, pose: Pose) {
  claim only_unsettles(@columns, old @columns, spot, spot)
  claim if succeeds {
    every n: Int { @copies(n) == (old self).copies(n) + Int(piece.number == n) }
  }

  stack = @at(spot)
  seat = stack.seat(piece, pose.at.x)
  climb = max(piece.latest().pose.at.y - seat.y, 0)
  if climb > longest_climb or stack.changed_at > frame + longest_wait { fail Refusal.no_room }

  // A piece that's already at its seat would hang there until the stack was ready for it.
  if seat == piece.latest().pose.at { fail Refusal.no_room }

  arrival = max(frame + climb / climb_per_frame, stack.changed_at)
  @put(spot, piece, arrival, lying(piece, pose, seat))
}

// Sheds from this stack, and from any others that become too steep, until none is. Nothing moves
// until after `frame`.
fn Landing.settle(edit self, start: Spot, frame: Frame, launch: fn(Shed) -> Bool) {
  proved require every spot: Spot { is_stable(@columns, spot) or is_near(@columns, spot, start) }
  claim if succeeds {
    every spot: Spot { is_stable(@columns, spot) }
  }

  claim if succeeds {
    every n: Int { @copies(n) == (old self).copies(n) }
  }

  var unsure = Deque<Spot>()
  @doubt(start, edit unsure)
  while unsure.pop_front() is some(spot) {
    invariant every other: Spot { is_stable(@columns, other) or unsure.items().has(other) }

    side = @failing_side(spot) else continue
    while @slope(spot, side) is some(slope) and slope.drop > at_rest {
      invariant every other: Spot {
        is_stable(@columns, other) or unsure.items().has(other) or is_near(@columns, other, spot)
      }

      if slope.onto is some(next) {
        @slide(spot, next, side, frame)
        @doubt(next, edit unsure)
      } else {
        @spill(spot, side, frame, launch)
      }
    }

    @doubt(spot, edit unsure)
  }
}

// Whether any stack that has been changed is beside one that only took its shape after this frame.
// Until then the film would show a pile that nothing had measured. A branch's stack is measured
// against those in its own column too.
fn Landing.depends_on_change_after(self, frame: Int) -> Bool {
  for spot, _ in @before {
    for column in spot.column - 1..=spot.column + 1 {
      neighbors = @columns.get(column) else continue
      for level, neighbor in neighbors {
        has_branch = @at(spot).perch.surface is :branch or neighbor.perch.surface is :branch
        if column == spot.column and not has_branch { continue }
        earlier = @before.get(Spot { column, level }) else neighbor
        if earlier.changed_at > frame and are_abreast(@at(spot), neighbor) { return true }
      }
    }
  }

  false
}

// Whether two stacks reach each other's heights, so that one may lean on the other.
fn are_abreast(a: Stack, b: Stack) -> Bool {
  max(a.top(), b.top()) <= min(a.perch.floor, b.perch.floor) + largest_step
}

// Lists the stacks that a change to this one may have made too steep.
fn Landing.doubt(self, spot: Spot, edit unsure: Deque<Spot>) {
  claim every other: Spot {
    if (old unsure).items().has(other)
        or (has_spot(@columns, other) and is_near(@columns, other, spot)) {
      unsure.items().has(other)
    }
  }

  unsure.push_back(spot)
  @doubt_column(spot.column - 1, edit unsure)
  @doubt_column(spot.column + 1, edit unsure)
  @doubt_branches(spot.column, edit unsure)
}

fn Landing.doubt_column(self, column: Int, edit unsure: Deque<Spot>) {
  claim every other: Spot {
    if (old unsure).items().has(other) or (has_spot(@columns, other) and other.column == column) {
      unsure.items().has(other)
    }
  }

  stacks = @columns.get(column) else return
  for level in 0..stacks.size {
    invariant every other: Spot {
      if (old unsure).items().has(other) or (other.column == column and other.level < level) {
        unsure.items().has(other)
      }
    }

    unsure.push_back(Spot { column, level })
  }
}

// A drift that has slid away may have left a branch's pile too deep.
fn Landing.doubt_branches(self, column: Size, edit unsure: Deque<Spot>) {
  claim every other: Spot {
    if (old unsure).items().has(other)
        or (is_on_a_branch(@columns, other) and other.column == column) {
      unsure.items().has(other)
    }
  }

  for level, stack in @columns[column] {
    invariant every other: Spot {
      if (old unsure).items().has(other)
          or (is_on_a_branch(@columns, other) and other.column == column and other.level < level) {
        unsure.items().has(other)
      }
    }

    if stack.perch.surface is :branch { unsure.push_back(Spot { column, level }) }
  }
}

// Returns a stack's steepest side, if that's too steep.
fn Landing.failing_side(self, spot: Spot) -> Side? {
  claim if result is none { is_stable(@columns, spot) }

  // A tie goes to the side that the top piece lies toward, so that piles don't all lean one way.
  top = try @at(spot).pieces.last()
  leans_left = top.latest().pose.at.x < @at(spot).perch.x
  sides: [Side; 3] = if leans_left { [:left, :right, :front] } else { [:right, :left, :front] }
  var steepest: Side? = none, most = too_steep
  for side in sides {
    if @slope(spot, side) is some(slope) and slope.drop > most {
      steepest = side
      most = slope.drop
    }
  }

  steepest
}

// How far a stack stands above what's on one side of it. With no stack to slide `onto`, that side
// is an edge, and the drop is only measured to the stack's own floor, or to a pile that buries it.
data Slope { drop: Int, onto: Spot? }

// Returns none if nothing can leave by that side. A pile is taken to go on past the card's edge.
fn Landing.slope(self, spot: Spot, side: Side) -> Slope? {
  claim if side is not :front and 0 <= spot.column + side.step < @columns.size {
    (result is some(slope) and slope.drop > too_steep)
      or is_gentle_toward(@at(spot), @columns[spot.column + side.step])
  }

  claim if side is :front and is_on_a_branch(@columns, spot) {
    (result is some(slope) and slope.drop > too_steep) or not is_deeper_than(@columns, spot, 116)
  }

  claim if side is :front and result is some(slope) and slope.drop > at_rest {
    is_deeper_than(@columns, spot, 86)
  }

  stack = @at(spot)
  if stack.pieces.is_empty() { return none }

  if side is :front {
    if stack.perch.surface is not :branch { return none }
    depth = foot_of(stack, @columns[spot.column]) - stack.top()
    return Slope { drop: depth - branch_hold, onto: none }
  }

  column = spot.column + side.step
  neighbors = try @columns.get(column)
  level = downhill_from(stack, neighbors)
  next_top = neighbors[level].top()
  if next_top > stack.perch.floor + largest_step {
    Slope { drop: stack.perch.floor - stack.top(), onto: none }
  } else {
    Slope { drop: next_top - stack.top(), onto: Spot { column, level } }
  }
}

// The y where a stack comes clear: its floor, or the top of a pile from below that has buried that.
fn foot_of(stack: Stack, column: [Stack]) -> Int {
  claim result <= stack.perch.floor and every other in column {
    if other.perch.floor > stack.perch.floor { result <= other.top() }
  }

  var foot: Int = stack.perch.floor
  for other in column {
    if other.perch.floor > stack.perch.floor { foot = min(foot, other.top()) }
  }

  foot
}

// Chooses the stack in the next column that this one has to lean on: the lowest of those that carry
// on its surface, or else the first below. A higher ledge holds nothing back, since the scenery is
// flat and a pile grows up in front of it.
fn downhill_from(stack: Stack, neighbors: [Stack]) -> Size {
  claim result < neighbors.size
  claim if any other in neighbors { carries_on(stack, other) } {
    carries_on(stack, neighbors[result]) and every other in neighbors {
      if carries_on(stack, other) { other.top() <= neighbors[result].top() }
    }
  } else {
    neighbors[result].perch.floor > stack.perch.floor
  }

  var lowest: Size? = none
  for level, other in neighbors {
    invariant if lowest is some(best) { best < level and carries_on(stack, neighbors[best]) }
    invariant every seen in neighbors[..level] {
      if carries_on(stack, seen) { lowest is some(best) and seen.top() <= neighbors[best].top() }
    }

    if not carries_on(stack, other) { continue }
    if lowest is some(best) and neighbors[best].top() >= other.top() { continue }
    lowest = level
  }

  lowest
    else neighbors.find_where(other => other.perch.floor > stack.perch.floor)
    else panic("every column ends with the ground")
}

fn carries_on(stack: Stack, neighbor: Stack) -> Bool {
  (neighbor.perch.floor - stack.perch.floor).abs() <= largest_step
}

fn Landing.slide(edit self, from: Spot, onto: Spot, side: Side, after: Frame) {
  claim only_unsettles(@columns, old @columns, from, onto)
  claim if succeeds {
    every n: Int { @copies(n) == (old self).copies(n) }
  }

  start = max(max(@at(from).changed_at, after), @at(onto).changed_at - slide_frames) + 1
  piece = @lift(from, start)
  pose = piece.latest().pose
  seat = @at(onto).seat(piece, pose.at.x + side.step * column_width)
  @put(onto, piece, start + slide_frames, Pose { ..pose, at: seat })
}

fn Landing.spill(edit self, from: Spot, side: Side, after: Frame, launch: fn(Shed) -> Bool) {
  // Nothing goes over the front of a pile that's shallow, or that a drift is holding up.
  proved require if side is :front { is_deeper_than(@columns, from, 86) }
  claim only_unsettles(@columns, old @columns, from, from)
  claim if succeeds {
    every n: Int { @copies(n) == (old self).copies(n) }
  }

  piece = @lift(from, max(@at(from).changed_at, after) + 1)
  lane = Lane.below(@at(from).top(), @at(from).perch)
  shed = Shed { piece, side, lane }
  if not launch(shed) { fail Refusal.no_clear_path }
  @shed.push(shed)
}

fn Landing.remember(edit self, spot: Spot) {
  if not @before.has(spot) { @before[spot] = @columns[spot.column][spot.level] }
}

fn Landing.lift(edit self, spot: Spot, frame: Frame) -> Piece {
  claim only_unsettles(@columns, old @columns, spot, spot)
  claim every n: Int { @copies(n) + Int(result.number == n) == (old self).copies(n) }

  @remember(spot)
  @columns[spot.column][spot.level].lift(frame)
}

fn Landing.put(edit self, spot: Spot, take piece: Piece, frame: Frame, pose: Pose) {
  claim only_unsettles(@columns, old @columns, spot, spot)
  claim if succeeds {
    every n: Int {
      @copies(n) == (old self).copies(n) + Int((old piece).number == n)
    }
  }

  if not piece.stage.picture.holds(pose.at) { fail Refusal.no_room }
  @remember(spot)
  if not @columns[spot.column][spot.level].put(piece, frame, pose) { fail Refusal.no_clear_path }
}
