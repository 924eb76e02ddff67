// The table that --counts prints, and the warning of pieces that were held back.
import ./director { Outcome }
import ./film { Census }
import ./piece { frames_per_second }

pub fn counts(outcome: Outcome) -> Text {
  var text = "  second released  falling  resting     gone\n"
  for second in 0..=outcome.film.length / frames_per_second {
    Census { released, falling, resting, gone } = outcome.film.census(second * frames_per_second)
    cells = [second, released, falling, resting, gone].map(number => "{number}".pad_start(8))
    text.add("{cells.join(" ")}\n")
  }

  text.add("{outcome.film.pieces.size} released, {outcome.held_back.size} held back, ")
  text.add("{outcome.rejected} rejected\n")
  text
}

pub fn warning(outcome: Outcome) -> Text? {
  if outcome.held_back.is_empty() { return none }
  timely = if outcome.film.stage.deadline is none { "" } else { " that ends in time for the loop" }
  "held back {outcome.held_back.size} of the mix, for want of a clear path{timely}"
}
