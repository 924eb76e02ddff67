// Finds where pieces can settle. The card is cut into narrow columns, and each column has a perch
// wherever its middle meets the top of something that's level enough. The scenery is flat, like a
// stage set: pieces pass in front of trunks, posts and undersides.
import ./card { Card }
import ./geometry { Coordinate, Outline, crossings, pixel }

pub const column_width = 7 * pixel

// Nothing settles on an edge that's steeper than this.
const steepest_slope = 0.8

// The most that one unbroken surface can rise or fall from one column to the next.
pub const largest_step = 6 * pixel

pub type Surface = branch | ledge | ground
pub data Perch { x: Coordinate, floor: Coordinate, surface: Surface }

// Returns each column's perches from the top down. The last is always the ground.
pub fn perches(card: Card) -> List<List<Perch>> {
  List.filled_by(max(card.width / column_width, 1), column => {
    perches_at(card, column * column_width + column_width / 2)
  })
}

// The part of a vertical line that's inside an outline. `slope` is that of its upper edge.
data Solid { top: F64, bottom: F64, slope: F64, surface: Surface }

fn perches_at(card: Card, x: Coordinate) -> List<Perch> {
  var solids = solids_at(card.ledges, :ledge, x) + solids_at(card.branches, :branch, x)
  solids.sort_by(solid => solid.top)
  var found = List<Perch>(), covered_to = -F64.infinity()
  for solid in solids {
    floor = solid.top.round().to_int() else panic("a crossing is between two corners")
    is_open = solid.top > covered_to and 0 < floor < card.ground
    if is_open and solid.slope.abs() <= steepest_slope {
      found.push(Perch { x, floor, surface: solid.surface })
    }

    covered_to = max(covered_to, solid.bottom)
  }

  found.push(Perch { x, floor: card.ground, surface: :ground })
  found
}

fn solids_at(outlines: [Outline], surface: Surface, x: Coordinate) -> List<Solid> {
  var solids = List<Solid>()
  for outline in outlines {
    edges = crossings(outline, F64(x))
    for i in 0..edges.size by 2 {
      (top, bottom) = (edges[i].y, edges[i + 1].y)

      // An outline that doubles back on itself has no thickness there, and isn't drawn.
      if bottom - top > 0.01 {
        solids.push(Solid { top, bottom, slope: edges[i].slope, surface })
      }
    }
  }

  solids
}
