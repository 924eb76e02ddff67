// What a flying piece meets on its way down.
import ./geometry { Point }
import ./piece { Piece }
import ./stack { Spot, Stack }
import ./terrain { Perch, column_width, largest_step }

// Which stacks a piece can come down on. It passes in front of the others.
pub type Lane =
  | among_branches     // any of them
  | in_the_open        // any that isn't on a branch
  | below(Int, Perch)  // any whose top is lower than this y, except on the surface at this perch

fn Lane.meets(self, stack: Stack) -> Bool {
  match self {
    :among_branches => true
    :in_the_open => stack.perch.surface is not :branch
    :below(y, left) => stack.top() > y
      and (stack.perch.surface != left.surface or stack.perch.floor > left.floor + largest_step)
  }
}

// Returns the first stack that a piece would come down on, if its next step were to `to`. In a wind
// a step crosses several columns, and can go into a slope in any of them.
pub fn Lane.in_the_way(self, columns: [List<Stack>], piece: Piece, to: Point) -> Spot? {
  from = piece.latest().pose.at
  last = column_at(columns, to.x)
  var column = column_at(columns, from.x), y_in = from.y
  loop {
    next = column + (last - column).sign()
    y_out = if column == last {
      to.y
    } else {
      border = max(column, next) * column_width
      from.y + (to.y - from.y) * (border - from.x) / (to.x - from.x)
    }

    met = columns[column].find_where(stack => {
      y_in <= stack.perch.floor + largest_step
        and y_out + piece.look.kind.half_thickness >= stack.top()
        and @meets(stack)
    })

    if met is some(level) { return Spot { column, level } }
    if column == last { return none }
    column = next
    y_in = y_out
  }
}

// Returns the ground's stack where a step to `to` ends, if the step goes right down to the ground.
pub fn Lane.at_the_bottom(self, columns: [List<Stack>], piece: Piece, to: Point) -> Spot? {
  column = column_at(columns, to.x)
  level = columns[column].size - 1
  stack = columns[column][level]
  is_down = to.y + piece.look.kind.half_thickness >= stack.perch.floor
  if is_down and @meets(stack) { Spot { column, level } } else { none }
}

// A piece that's partly out of the picture meets the column at the edge.
fn column_at(columns: [List<Stack>], x: Int) -> Int {
  (x / column_width).clamp(0, columns.size - 1)
}
