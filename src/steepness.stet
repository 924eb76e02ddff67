// Measures a stack's slopes, to say whether it's too steep and which way it would shed.
import ./geometry { pixel }
import ./piece { Kind }
import ./stability { is_deeper_than, is_gentle_toward, is_on_a_branch, is_stable }
import ./stack { Spot, Stack }
import ./terrain { largest_step }

// A stack starts to shed when it stands `too_steep` above the next one, and goes on until it's down
// to `at_rest`. The gap between them is what makes an avalanche. No piece is thicker than
// `at_rest`, so each one that moves ends up lower, and every avalanche ends.
const too_steep = 66
pub const at_rest = 36

// A branch is narrow, so a pile on it also has a slope from front to back, whose drop is the pile's
// depth less this. So it starts to shed over the front when it's more than 11.6 pixels deep, which
// is `branch_hold + too_steep`, and goes on down to 8.6, which is `branch_hold + at_rest`. Where a
// pile from below has buried the branch, the depth is measured from that pile.
const branch_hold = 5 * pixel

pub table Side | step: Int {
  left         | -1
  right        | 1
  front        | 0
}

// Returns a stack's steepest side, if that's too steep.
pub fn failing_side(columns: [List<Stack>], spot: Spot) -> Side? {
  claim if result is none { is_stable(columns, spot) }

  stack = columns[spot.column][spot.level]
  top = try stack.pieces.last()

  // A tie goes to the side that the top piece lies toward, so that piles don't all lean one way.
  leans_left = top.latest().pose.at.x < stack.perch.x
  sides: [Side; 3] = if leans_left { [:left, :right, :front] } else { [:right, :left, :front] }
  var steepest: Side? = none, most = too_steep
  for side in sides {
    if slope_of(columns, spot, side) is some(slope) and slope.drop > most {
      steepest = side
      most = slope.drop
    }
  }

  steepest
}

// How far a stack stands above what's on one side of it. With no stack to slide `onto`, that side
// is an edge, and the drop is only measured to the stack's own floor, or to a pile that buries it.
pub data Slope { drop: Int, onto: Spot? }

// Returns none if nothing can leave by that side. A pile is taken to go on past the card's edge.
pub fn slope_of(columns: [List<Stack>], spot: Spot, side: Side) -> Slope? {
  claim if side is not :front and 0 <= spot.column + side.step < columns.size {
    (result is some(slope) and slope.drop > too_steep)
      or is_gentle_toward(columns[spot.column][spot.level], columns[spot.column + side.step])
  }

  claim if side is :front and is_on_a_branch(columns, spot) {
    (result is some(slope) and slope.drop > too_steep) or not is_deeper_than(columns, spot, 116)
  }

  claim if side is :front and result is some(slope) and slope.drop > at_rest {
    is_deeper_than(columns, spot, 86)
  }

  stack = columns[spot.column][spot.level]
  if stack.pieces.is_empty() { return none }

  if side is :front {
    if stack.perch.surface is not :branch { return none }
    depth = foot_of(stack, columns[spot.column]) - stack.top()
    return Slope { drop: depth - branch_hold, onto: none }
  }

  column = spot.column + side.step
  neighbors = try columns.get(column)
  level = downhill_from(stack, neighbors)
  next_top = neighbors[level].top()
  if next_top > stack.perch.floor + largest_step {
    Slope { drop: stack.perch.floor - stack.top(), onto: none }
  } else {
    Slope { drop: next_top - stack.top(), onto: Spot { column, level } }
  }
}

// The y where a stack comes clear: its floor, or the top of a pile from below that has buried that.
fn foot_of(stack: Stack, column: [Stack]) -> Int {
  claim result <= stack.perch.floor and every other in column {
    if other.perch.floor > stack.perch.floor { result <= other.top() }
  }

  var foot: Int = stack.perch.floor
  for other in column {
    if other.perch.floor > stack.perch.floor { foot = min(foot, other.top()) }
  }

  foot
}

// Chooses the stack in the next column that this one has to lean on: the lowest of those that carry
// on its surface, or else the first below. A higher ledge holds nothing back, since the scenery is
// flat and a pile grows up in front of it. This is inline because avalanches ask it so often.
inline fn downhill_from(stack: Stack, neighbors: [Stack]) -> Size {
  claim result < neighbors.size
  claim if any other in neighbors { carries_on(stack, other) } {
    carries_on(stack, neighbors[result]) and every other in neighbors {
      if carries_on(stack, other) { other.top() <= neighbors[result].top() }
    }
  } else {
    neighbors[result].perch.floor > stack.perch.floor
  }

  var lowest: Size? = none
  for level, other in neighbors {
    invariant if lowest is some(best) { best < level and carries_on(stack, neighbors[best]) }
    invariant every seen in neighbors[..level] {
      if carries_on(stack, seen) { lowest is some(best) and seen.top() <= neighbors[best].top() }
    }

    if not carries_on(stack, other) { continue }
    if lowest is some(best) and neighbors[best].top() >= other.top() { continue }
    lowest = level
  }

  lowest
    else neighbors.find_where(other => other.perch.floor > stack.perch.floor)
    else panic("every column ends with the ground")
}

fn carries_on(stack: Stack, neighbor: Stack) -> Bool {
  (neighbor.perch.floor - stack.perch.floor).abs() <= largest_step
}

test "no piece is thicker than a slope at rest" {
  expect 2 * each(Kind.all).half_thickness <= at_rest
}
