// Finds where pieces can settle. The card is cut into narrow columns, and each column has a perch
// wherever its middle meets the top of something that's level enough. The scenery is flat, like a
// stage set: pieces pass in front of trunks, posts and undersides.
import ./card { Card }
import ./geometry {
  Coordinate, Edge, Outline, Point, crossings, edges, is_solid_under, passes_through, pixel,
}
import ./piece { Kind }

pub const column_width = 7 * pixel

// Nothing settles on an edge that rises or falls by more than 4 in 5.
fn is_level_enough(edge: Edge) -> Bool {
  5 * (edge.right.y - edge.left.y).abs() <= 4 * (edge.right.x - edge.left.x)
}

// The most that one unbroken surface can rise or fall from one column to the next.
pub const largest_step = 6 * pixel

pub type Surface = branch | ledge | ground
pub data Perch { x: Coordinate, floor: Coordinate, surface: Surface }

// Whether (x, y) is on an edge of the shape that's level enough, with the shape just below it. So
// it isn't on a side or an underside.
pub spec fn is_top(sides: [Edge], x: Int, y: Int) -> Bool {
  is_solid_under(sides, x, y) and any edge in sides {
    (run, fall) = (edge.right.x - edge.left.x, edge.right.y - edge.left.y)
    passes_through(edge, x, y) and -8 * run <= 10 * fall <= 8 * run
  }
}

pub spec fn is_on(outlines: [Outline], x: Int, y: Int) -> Bool {
  any outline in outlines { is_top(edges(outline), x, y) }
}

pub spec fn is_on_scenery(card: Card, perch: Perch) -> Bool {
  match perch.surface {
    :ground => perch.floor == card.ground
    :ledge => is_on(card.ledges, perch.x, perch.floor)
    :branch => is_on(card.branches, perch.x, perch.floor)
  }
}

// Returns each column's perches from the top down. The last is always the ground.
pub fn perches(card: Card) -> List<List<Perch>> {
  claim every column, found in result {
    every perch in found {
      perch.x == column * column_width + column_width / 2 and is_on_scenery(card, perch)
    }
  }

  middles(card).map(x => perches_at(card, x))
}

fn middles(card: Card) -> List<Coordinate> {
  columns = max(card.width / column_width, 1)
  List.filled_by(columns, column => column * column_width + column_width / 2)
}

// Whether a piece of some kind could rest on a ledge, if that were the card's only outline.
pub fn can_catch(card: Card, ledge: Outline) -> Bool {
  alone = Card { ..card, ledges: [ledge], branches: [] }
  middles(card).any(x => perches_at(alone, x).any(perch => {
    perch.surface is :ledge and Kind.all.any(kind => has_room(card, perch, kind))
  }))
}

// Whether the smallest piece of a kind can lie on a perch, with its middle in the picture, and keep
// clear of the greeting. If it can at all, it can at one end of its leeway.
fn has_room(card: Card, perch: Perch, kind: Kind) -> Bool {
  y = perch.floor - kind.half_thickness
  y >= 0 and [perch.x - kind.leeway, min(perch.x + kind.leeway, card.width)].any(x => {
    card.greeting.lets_pass(Point { x, y }, Point { x, y }, kind.smallest)
  })
}

// The part of a vertical line that's inside an outline.
data Solid { top: Int, bottom: Int, is_level: Bool, surface: Surface }

fn perches_at(card: Card, x: Coordinate) -> List<Perch> {
  claim every perch in result { perch.x == x and is_on_scenery(card, perch) }

  var solids = solids_at(card.ledges, :ledge, x) + solids_at(card.branches, :branch, x)
  solids.sort_by_int(solid => solid.top)
  var found = List<Perch>(), covered_to = 0, ledges_to = 0
  for solid in solids {
    // Ledges are in front of branches, so only another ledge can hide a ledge's top.
    hidden_to = if solid.surface is :ledge { ledges_to } else { covered_to }
    if solid.is_level and hidden_to < solid.top < card.ground {
      found.push(Perch { x, floor: solid.top, surface: solid.surface })
    }

    covered_to = max(covered_to, solid.bottom)
    if solid.surface is :ledge { ledges_to = max(ledges_to, solid.bottom) }
  }

  found.push(Perch { x, floor: card.ground, surface: :ground })
  found
}

fn solids_at(outlines: [Outline], surface: Surface, x: Coordinate) -> List<Solid> {
  claim every solid in result {
    solid.surface == surface and if solid.is_level { is_on(outlines, x, solid.top) }
  }

  var solids = List<Solid>()
  for outline in outlines {
    found = crossings(edges(outline), x)
    for i in 0..found.size by 2 {
      (top, bottom) = (found[i].y, found[i + 1].y)

      // An outline that doubles back on itself has no thickness there, and isn't drawn.
      if top < bottom {
        solids.push(Solid { top, bottom, is_level: is_level_enough(found[i].edge), surface })
      }
    }
  }

  solids
}
