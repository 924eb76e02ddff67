// Points, boxes and outlines. Lengths are whole tenths of a pixel, and y grows downward. The SVG
// uses the same numbers, so nothing is rounded between checking a path and drawing it.

pub const pixel = 10

// This is far wider than any card, and narrow enough that products fit in an Int.
pub type Coordinate = Int where -10_000_000 <= it <= 10_000_000
pub type Radius = Int where 1 <= it <= 1000

pub data Point { x: Coordinate, y: Coordinate }
pub data Box { left: Coordinate, top: Coordinate, right: Coordinate, bottom: Coordinate }

// The corners of a closed shape, in order.
pub type Outline = List<Point> where it.size >= 3

pub fn Box.holds(self, point: Point) -> Bool {
  @left <= point.x <= @right and @top <= point.y <= @bottom
}

// Whether a disc stays out of the box all the way along a straight step. This asks that it keep to
// one side of the box, so it also refuses a few steps that would just miss a corner.
pub fn Box.lets_pass(self, from: Point, to: Point, radius: Radius) -> Bool {
  max(from.x, to.x) + radius <= @left
    or min(from.x, to.x) - radius >= @right
    or max(from.y, to.y) + radius <= @top
    or min(from.y, to.y) - radius >= @bottom
}

// Whether the square around a disc reaches into the box, when the disc has gone `part / whole` of
// the way along a step. Both sides of each comparison are multiplied by `whole`, to keep it exact.
pub spec fn is_covered(
  box: Box,
  from: Point,
  to: Point,
  radius: Int,
  part: Int,
  whole: Int,
) -> Bool {
  x = from.x * (whole - part) + to.x * part
  y = from.y * (whole - part) + to.y * part
  (box.left - radius) * whole < x < (box.right + radius) * whole
    and (box.top - radius) * whole < y < (box.bottom + radius) * whole
}

// A step that's let past doesn't cover the box at any instant, however a viewer divides up time.
pub proof fn passing_never_covers(
  box: Box,
  from: Point,
  to: Point,
  radius: Radius,
  part: Int,
  whole: Int,
) {
  require box.lets_pass(from, to, radius), 0 <= part <= whole
  claim not is_covered(box, from, to, radius, part, whole)
}

// A place where an outline crosses a vertical line. `slope` is the edge's fall over its run.
pub data Crossing { y: F64, slope: F64 }

// Returns the crossings from the top down. The shape is solid from the first to the second, from
// the third to the fourth, and so on.
pub fn crossings(outline: Outline, x: F64) -> List<Crossing> {
  var found = List<Crossing>()
  for index, from in outline {
    to = outline[(index + 1) % outline.size]
    if (F64(from.x) <= x) == (F64(to.x) <= x) { continue }
    slope = F64(to.y - from.y) / F64(to.x - from.x)
    found.push(Crossing { y: F64(from.y) + slope * (x - F64(from.x)), slope })
  }

  found.sort_by(crossing => crossing.y)
  found
}

// Whether any of the shape is inside the box. A shape that only touches its edge isn't.
pub fn Box.overlaps(self, outline: Outline) -> Bool {
  for index, from in outline {
    if @is_cut_by(from, outline[(index + 1) % outline.size]) { return true }
  }

  // No edge enters the box, so the box is wholly inside the shape or wholly outside it.
  middle = F64(@top + @bottom) / 2.0
  crossings(outline, F64(@left + @right) / 2.0).count(crossing => crossing.y < middle) % 2 == 1
}

fn Box.is_cut_by(self, from: Point, to: Point) -> Bool {
  if max(from.x, to.x) <= @left or min(from.x, to.x) >= @right { return false }
  if max(from.y, to.y) <= @top or min(from.y, to.y) >= @bottom { return false }

  // The edge's line cuts the box if the box has a corner on each side of it.
  corners = [(@left, @top), (@right, @top), (@left, @bottom), (@right, @bottom)]
  sides = corners.map(((x, y)) => (to.x - from.x) * (y - from.y) - (to.y - from.y) * (x - from.x))
  sides.any(side => side < 0) and sides.any(side => side > 0)
}
