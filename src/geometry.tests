const box = Box { left: 100, top: 100, right: 200, bottom: 160 }

fn at(x: Coordinate, y: Coordinate) -> Point { Point { x, y } }

test "a disc may graze the box but not enter it" {
  expect box.lets_pass(at(90, 0), at(90, 300), 10)
  expect not box.lets_pass(at(91, 0), at(90, 300), 10)
  expect box.lets_pass(at(0, 170), at(300, 170), 10)
  expect not box.lets_pass(at(0, 170), at(300, 169), 10)
}

test "a step can't jump the box or cut its corner" {
  expect not box.lets_pass(at(150, 0), at(150, 300), 10)
  expect not box.lets_pass(at(80, 130), at(130, 80), 10)
}

test "a hooked outline is crossed four times" {
  hook: Outline = [at(0, 0), at(100, 50), at(20, 50), at(20, 80), at(100, 80), at(0, 100)]
  expect crossings(edges(hook), 50).map(crossing => crossing.y) == [25, 50, 80, 90]
  expect crossings(edges(hook), 50)[0].edge == Edge { left: at(0, 0), right: at(100, 50) }
  expect crossings(edges(hook), 101).is_empty()
}

test "an outline overlaps a box that it crosses, holds or lies in" {
  expect box.overlaps([at(0, 120), at(300, 120), at(300, 125)])
  expect box.overlaps([at(-900, 0), at(900, 0), at(150, 900)])
  expect box.overlaps([at(110, 110), at(120, 110), at(120, 120)])
  expect box.overlaps([at(100, 100), at(200, 100), at(200, 160), at(100, 160)])
}

test "an outline may touch the box or pass its corner" {
  expect not box.overlaps([at(0, 160), at(300, 160), at(300, 200), at(0, 200)])
  expect not box.overlaps([at(0, 200), at(200, 0), at(0, 0)])
  expect box.overlaps([at(0, 201), at(201, 0), at(0, 0)])
}

// Two convex shapes are apart if their shadows are, along a line at right angles to one of their
// edges.
fn are_apart(a: [Point], b: [Point]) -> Bool {
  [a, b].any(shape => {
    List.filled_by(shape.size, i => (shape[i], shape[(i + 1) % shape.size])).any(((from, to)) => {
      (dx, dy) = (to.y - from.y, from.x - to.x)
      ours = a.map(point => point.x * dx + point.y * dy).sorted()
      theirs = b.map(point => point.x * dx + point.y * dy).sorted()
      from != to and (ours[ours.size - 1] <= theirs[0] or theirs[theirs.size - 1] <= ours[0])
    })
  })
}

test "every triangle on a grid round the box overlaps it just when a plain model says so" {
  corners = [at(100, 100), at(200, 100), at(200, 160), at(100, 160)]
  var grid = List<Point>()
  for x in [-200, 50, 100, 150, 200, 500] {
    for y in [-50, 70, 100, 130, 160, 400] { grid.push(at(x, y)) }
  }

  for i, a in grid {
    for j in i..grid.size {
      for c in grid[j..] {
        triangle: Outline = [a, grid[j], c]
        is_a_point = a == c  // Nothing is drawn for that.
        expect box.overlaps(triangle) == not (is_a_point or are_apart(triangle, corners))
      }
    }
  }
}
