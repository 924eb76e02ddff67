// The finished animation: every piece that was released, from back to front.
import ./card { LoopSeconds }
import ./piece { Frame, Phase, Piece, Stage, frames_per_second }

// How long the last picture is held before the film starts again, unless there's a loop to fill.
const hold = 4 * frames_per_second

// The pieces fade out at the end, so that the piles don't blink away as the film repeats.
pub const fade = frames_per_second

pub type Film {
  pub readonly stage: Stage,
  pub readonly pieces: List<Piece>,
  pub readonly length: Frame,
}
  // Each piece has kept clear of this film's greeting, and none is left hanging in the air.
  where every piece in pieces {
    piece.stage == stage and piece.latest().phase is not :falling
  }
  // Nothing moves in the last second, so no piece fades or is cut off on its way down.
  claim every piece in @pieces { piece.latest().frame + 10 <= @length }

// Holds the last picture for the rest of the loop, if there is one. No piece's path changes, so the
// fall has to fit that loop, or to have been played to its deadline.
pub fn Film.new(stage: Stage, take pieces: List<Piece>, loop_seconds: LoopSeconds? = none) -> Film {
  proved require if loop_seconds is some(seconds) {
    shortest_loop(pieces) <= seconds or stage.deadline == fade_start(seconds)
  }

  length = loop_seconds.map(seconds => seconds * frames_per_second) else (last_down(pieces) + hold)
  Film { stage, pieces, length }
}

// The frame in which the last piece comes to rest or leaves the picture.
fn last_down(pieces: [Piece]) -> Frame { pieces.map(piece => piece.latest().frame).max() else 0 }

// The fewest whole seconds that leave room for the fall, and then the fade.
pub fn shortest_loop(pieces: [Piece]) -> Int {
  (last_down(pieces) + fade).ceil_div(frames_per_second)
}

pub fn fade_start(seconds: LoopSeconds) -> Frame { seconds * frames_per_second - fade }

// The pieces `in_front` are drawn over all those `behind`.
pub fn back_to_front(take behind: List<Piece>, take in_front: List<Piece>) -> List<Piece> {
  claim is_permutation(result, old behind + old in_front)

  // Within each of those, what comes down later is drawn in front.
  behind.sort_by_int(piece => piece.latest().frame)
  in_front.sort_by_int(piece => piece.latest().frame)
  behind + in_front
}

pub data Census { released: Size = 0, falling: Size = 0, resting: Size = 0, gone: Size = 0 }

spec fn count_in(pieces: [Piece], phase: Phase, frame: Frame) -> Int {
  pieces.count(piece => piece.phase_at(frame) == phase)
}

pub fn Film.census(self, frame: Frame) -> Census {
  claim result.released == result.falling + result.resting + result.gone
  claim result.released == @pieces.count(piece => piece.keys[0].frame <= frame)
  claim result.falling == count_in(@pieces, :falling, frame)
  claim result.resting == count_in(@pieces, :resting, frame)
  claim result.gone == count_in(@pieces, :gone, frame)

  var census = Census {}
  for piece in @pieces {
    if piece.keys[0].frame <= frame { census.released += 1 }
    phase = piece.phase_at(frame) else continue
    match phase {
      :falling => census.falling += 1
      :resting => census.resting += 1
      :gone => census.gone += 1
    }
  }

  census
}
