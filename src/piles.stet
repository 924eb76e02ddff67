// All the card's stacks, as they stand between one landing and the next.
import ./card { Card }
import ./landing { Landing, Shed, copies_in_stacks, copies_shed }
import ./piece { Frame, Piece, Pose, copies }
import ./stability { is_stable }
import ./stack { Spot, Stack, is_supported, supports_its_pieces }
import ./terrain { is_on_scenery }

pub type Piles { pub readonly columns: List<List<Stack>>, pub readonly card: ProofOnly<Card> }
  claim every column in @columns {
    every stack in column { is_on_scenery(@card, stack.perch) }
  }

  // Between landings, no pile is too steep.
  claim every spot: Spot { is_stable(@columns, spot) }

pub spec fn Piles.copies(self, number: Int) -> Int { copies_in_stacks(@columns, number) }

pub fn Piles.new(card: Card) -> Piles {
  claim every n: Int { result.copies(n) == 0 }
  claim identical(result.card, card)

  columns = terrain.perches(card).map(column => column.map(perch => Stack(perch)))
  Piles { columns, card: proof_only(card) }
}

pub fn Piles.pieces(self) -> List<Piece> {
  claim every piece in result {
    piece.latest().phase is :resting and is_supported(piece, @card, result)
  }

  claim every n: Int { copies(result, n) == @copies(n) }

  var all = List<Piece>()
  for at, column in @columns {
    for level, stack in column {
      invariant every n: Int {
        copies(all, n)
          == copies_in_stacks(@columns[..at], n) + column[..level].sum(done => done.copies(n))
      }

      all.append(stack.pieces.map(piece => piece.value))
      proof supports_its_pieces(stack, @card, all)
    }
  }

  all
}

// Lands a piece whose next step, to `pose` in `frame`, has met this stack, and plays out any
// avalanche that follows. `launch` is shown each piece that goes over an edge, and says whether it
// has a clear way down. Those pieces are returned, in the same order. If any part is refused, so is
// the whole, and nothing has changed.
pub fn Piles.land(
  edit self,
  spot: Spot,
  piece: Piece,
  frame: Frame,
  pose: Pose,
  launch: fn(Shed) -> Bool,
) -> List<Shed> {
  claim if fails { identical(self, old self) }
  claim if succeeds {
    every n: Int {
      @copies(n) + copies_shed(result, n) == (old self).copies(n) + Int(piece.number == n)
    }
  }

  claim identical(@card, old @card)

  // Nothing is set moving until after the step that causes it.
  claim before Stack.lift(_, start) { start > frame }

  var landing = Landing(replace(edit @columns, []))
  landing.play_out(spot, piece, frame, pose, launch) catch refusal {
    @columns = landing.undo()
    fail refusal
  }

  (columns, shed) = landing.keep()
  @columns = columns
  shed
}
