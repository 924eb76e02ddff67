// Points, boxes and outlines. Lengths are whole tenths of a pixel, and y grows downward. The SVG
// uses the same numbers, so nothing is rounded between checking a path and drawing it.

pub const pixel = 10

// This is far wider than any card, and narrow enough that products fit in an Int.
pub type Coordinate = Int where -10_000_000 <= it <= 10_000_000
pub type Radius = Int where 1 <= it <= 1000

pub fn to_pixels(tenths: Int) -> F64 { F64(tenths) / F64(pixel) }
pub fn to_tenths(pixels: F64) -> Coordinate { nearest_whole(pixels * F64(pixel)) }

pub fn nearest_whole(number: F64) -> Int {
  number.round().to_int() else panic("every length, speed and angle is finite")
}

pub data Point { x: Coordinate, y: Coordinate }
pub data Box { left: Coordinate, top: Coordinate, right: Coordinate, bottom: Coordinate }

// The corners of a closed shape, in order.
pub type Outline = List<Point> where it.size >= 3

pub fn Box.holds(self, point: Point) -> Bool {
  @left <= point.x <= @right and @top <= point.y <= @bottom
}

// Whether a disc stays out of the box all the way along a straight step. This asks that it keep to
// one side of the box, so it also refuses a few steps that would just miss a corner.
pub fn Box.lets_pass(self, from: Point, to: Point, radius: Radius) -> Bool {
  max(from.x, to.x) + radius <= @left
    or min(from.x, to.x) - radius >= @right
    or max(from.y, to.y) + radius <= @top
    or min(from.y, to.y) - radius >= @bottom
}

// Whether the square around a disc reaches into the box, when the disc has gone `part / whole` of
// the way along a step. Both sides of each comparison are multiplied by `whole`, to keep it exact.
pub spec fn is_covered(
  box: Box,
  from: Point,
  to: Point,
  radius: Int,
  part: Int,
  whole: Int,
) -> Bool {
  x = from.x * (whole - part) + to.x * part
  y = from.y * (whole - part) + to.y * part
  (box.left - radius) * whole < x < (box.right + radius) * whole
    and (box.top - radius) * whole < y < (box.bottom + radius) * whole
}

pub spec data Share { part: Int, whole: Int }

// Whether a disc stays out of the box at every instant of a straight step.
pub spec fn is_clear(box: Box, from: Point, to: Point, radius: Int) -> Bool {
  opaque
  every share: Share {
    if 0 <= share.part <= share.whole {
      not is_covered(box, from, to, radius, share.part, share.whole)
    }
  }
}

// A step that's let past doesn't cover the box at any instant, however a viewer divides up time.
pub proof fn passing_is_clear(box: Box, from: Point, to: Point, radius: Radius) {
  require box.lets_pass(from, to, radius)
  claim is_clear(box, from, to, radius)
}

// A side of an outline. Its ends are in order of x, whichever way the outline goes round.
pub data Edge { left: Point, right: Point } where left.x <= right.x

pub fn edges(outline: Outline) -> List<Edge> {
  claim result.size == outline.size
  claim every i, edge in result {
    (edge.left, edge.right) == (outline[i], outline[(i + 1) % outline.size])
      or (edge.right, edge.left) == (outline[i], outline[(i + 1) % outline.size])
  }

  List.filled_by(outline.size, i => {
    (a, b) = (outline[i], outline[(i + 1) % outline.size])
    if a.x <= b.x { Edge { left: a, right: b } } else { Edge { left: b, right: a } }
  })
}

// Whether an edge passes over the point (x, y + 1/2). Both sides are multiplied by twice its run.
pub spec fn passes_over(edge: Edge, x: Int, y: Int) -> Bool {
  Edge { left, right } = edge
  left.x <= x < right.x
    and 2 * (left.y * (right.x - x) + right.y * (x - left.x)) < (2 * y + 1) * (right.x - left.x)
}

// Whether the point (x, y + 1/2) is inside a shape, by the even-odd rule that it's filled with.
pub spec fn is_solid_under(sides: [Edge], x: Int, y: Int) -> Bool {
  sides.count(edge => passes_over(edge, x, y)) % 2 == 1
}

// Whether an edge crosses the vertical line at x within half a unit of y.
pub spec fn passes_through(edge: Edge, x: Int, y: Int) -> Bool {
  passes_over(edge, x, y) and not passes_over(edge, x, y - 1)
}

// Where an edge crosses a vertical line, to the nearest unit. It's worked out in whole numbers, so
// two shapes that share an edge agree on it, and no gap opens between them.
fn Edge.y_at(self, x: Coordinate) -> Int? {
  claim every y: Int {
    passes_over(self, x, y) == (result is some(found) and found <= y)
  }

  claim if result is some(found) { passes_through(self, x, found) }

  if not (@left.x <= x < @right.x) { return none }
  run = @right.x - @left.x
  @left.y + (2 * (@right.y - @left.y) * (x - @left.x) + run).floor_div(2 * run)
}

// A place where an outline crosses a vertical line.
pub data Crossing { y: Int, edge: Edge }

// Returns the crossings from the top down. The shape is solid from the first to the second, from
// the third to the fourth, and so on.
pub fn crossings(sides: [Edge], x: Coordinate) -> List<Crossing> {
  claim every crossing in result {
    sides.has(crossing.edge) and passes_through(crossing.edge, x, crossing.y)
  }

  claim every i in 0..result.size - 1 {
    if i % 2 == 0 and result[i].y < result[i + 1].y { is_solid_under(sides, x, result[i].y) }
  }

  var found = List<Crossing>()
  for at, edge in sides {
    invariant every y: Int {
      found.count(crossing => crossing.y <= y) == sides[..at].count(side => passes_over(side, x, y))
    }

    if edge.y_at(x) is some(y) { found.push(Crossing { y, edge }) }
  }

  spec unsorted = found
  found.sort_by_int(crossing => crossing.y)
  prove every i in 0..found.size - 1 {
    if found[i].y < found[i + 1].y {
      sides.count(side => passes_over(side, x, found[i].y)) == i + 1
    }
  } by {
    count_down_to(found, unsorted, i, found[i].y)
  }

  found
}

proof fn count_down_to(sorted: [Crossing], unsorted: [Crossing], i: Int, y: Int) {
  require is_permutation(sorted, unsorted), 0 <= i < sorted.size
  require every k, crossing in sorted { (crossing.y <= y) == (k <= i) }
  claim unsorted.count(crossing => crossing.y <= y) == i + 1

  prove sorted[..i + 1].count(crossing => crossing.y <= y) == i + 1
}

// Whether any of the shape is inside the box. A shape that only touches its edge isn't.
pub fn Box.overlaps(self, outline: Outline) -> Bool {
  sides = edges(outline)
  if sides.any(edge => @is_cut_by(edge.left, edge.right)) { return true }

  // No edge enters the box, so the box is wholly inside the shape or wholly outside it.
  middle = (@top + @bottom) / 2
  crossings(sides, (@left + @right) / 2).count(crossing => crossing.y <= middle) % 2 == 1
}

fn Box.is_cut_by(self, from: Point, to: Point) -> Bool {
  if max(from.x, to.x) <= @left or min(from.x, to.x) >= @right { return false }
  if max(from.y, to.y) <= @top or min(from.y, to.y) >= @bottom { return false }

  // The edge's line cuts the box if the box has a corner on each side of it.
  corners = [(@left, @top), (@right, @top), (@left, @bottom), (@right, @bottom)]
  sides = corners.map(((x, y)) => (to.x - from.x) * (y - from.y) - (to.y - from.y) * (x - from.x))
  sides.any(side => side < 0) and sides.any(side => side > 0)
}
