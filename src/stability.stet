// What the claims mean by a pile that isn't too steep. The numbers here are those of NOTES.md, and
// not the constants that steepness.stet goes by, so that one slip can't change both.
import ./stack { Spot, Stack }

pub spec fn has_spot(columns: [List<Stack>], spot: Spot) -> Bool {
  spot.column < columns.size and spot.level < columns[spot.column].size
}

// Whether the stack at `spot`, if there is one, is gentle enough on every side.
pub spec fn is_stable(columns: [List<Stack>], spot: Spot) -> Bool {
  if not has_spot(columns, spot) { return true }
  stack = columns[spot.column][spot.level]
  (stack.perch.surface is not :branch or not is_deeper_than(columns, spot, 116))
    and (spot.column == 0 or is_gentle_toward(stack, columns[spot.column - 1]))
    and (spot.column == columns.size - 1 or is_gentle_toward(stack, columns[spot.column + 1]))
}

pub spec fn is_gentle_toward(stack: Stack, neighbors: [Stack]) -> Bool {
  floor = stack.perch.floor
  if any other in neighbors { (other.perch.floor - floor).abs() <= 60 } {
    every other in neighbors {
      if (other.perch.floor - floor).abs() <= 60 { other.top() - stack.top() <= 66 }
    }
  } else {
    // Its surface ends here, unless a pile from below has buried the end.
    floor - stack.top() <= 66 or any other in neighbors {
      other.perch.floor > floor and other.top() - stack.top() <= 66
    }
  }
}

// Whether a stack stands more than `depth` above its own floor, and above every pile from below.
pub spec fn is_deeper_than(columns: [List<Stack>], spot: Spot, depth: Int) -> Bool {
  if not has_spot(columns, spot) { return false }
  stack = columns[spot.column][spot.level]
  stack.perch.floor - stack.top() > depth and every other in columns[spot.column] {
    if other.perch.floor > stack.perch.floor { other.top() - stack.top() > depth }
  }
}

// Whether a change to the stack at `changed` could make the one at `spot` too steep.
pub spec fn is_near(columns: [List<Stack>], spot: Spot, changed: Spot) -> Bool {
  spot == changed
    or (spot.column - changed.column).abs() == 1
    or (spot.column == changed.column and is_on_a_branch(columns, spot))
}

pub spec fn is_on_a_branch(columns: [List<Stack>], spot: Spot) -> Bool {
  has_spot(columns, spot) and columns[spot.column][spot.level].perch.surface is :branch
}

// Whether a change has left every stable stack stable, except near `a` or `b`.
pub spec fn only_unsettles(after: [List<Stack>], before: [List<Stack>], a: Spot, b: Spot) -> Bool {
  every spot: Spot {
    if is_stable(before, spot) {
      is_stable(after, spot) or is_near(after, spot, a) or is_near(after, spot, b)
    }
  }
}
