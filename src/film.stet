// The finished animation: every piece that was released, from back to front.
import ./piece { Frame, Piece, Stage, frames_per_second }

// How long the last picture is held before the film starts again.
const hold = 4 * frames_per_second

pub type Film { pub readonly stage: Stage, pub readonly pieces: List<Piece> }
  // Each piece has kept clear of this film's greeting, and none is left hanging in the air.
  where every piece in pieces {
    piece.stage == stage and piece.latest().phase is not :falling
  }

pub fn Film.new(stage: Stage, take pieces: List<Piece>) -> Film {
  // What comes down later is drawn in front.
  pieces.sort_by_int(piece => piece.latest().frame)
  Film { stage, pieces }
}

pub fn Film.length(self) -> Frame {
  (@pieces.map(piece => piece.latest().frame).max() else 0) + hold
}
