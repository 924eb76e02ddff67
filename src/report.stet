// The table that --counts prints, and the warnings.
import ./card { Card }
import ./director { Outcome }
import ./film { Census }
import ./piece { frames_per_second }
import ./terrain

pub fn counts(outcome: Outcome) -> Text {
  var text = "  second released  falling  resting     gone\n"
  for second in 0..=outcome.film.length / frames_per_second {
    Census { released, falling, resting, gone } = outcome.film.census(second * frames_per_second)
    cells = [second, released, falling, resting, gone].map(number => "{number}".pad_start(8))
    text.add("{cells.join(" ")}\n")
  }

  text.add("{outcome.film.pieces.size} released, {outcome.held_back.size} held back, ")
  text.add("{outcome.rejected} rejected\n")
  text
}

const good_top =
  "a solid top that's at least 7 pixels wide and no steeper than 4 in 5 (just under 39 degrees), "
    + "inside the card, above the ground and clear of the greeting's box"

fn too_short(needed: Int) -> Text {
  "the loop is too short, and changes the fall: with this seed it needs to be {needed}"
}

pub fn warnings(card: Card, outcome: Outcome) -> List<Text> {
  claim if outcome.needed_loop is some(needed) { result.has(too_short(needed)) }

  var found = List<Text>()
  for index, ledge in card.ledges {
    if not terrain.can_catch(card, ledge) {
      found.push("ledges[{index}] has nowhere for a piece to rest: it needs {good_top}")
    }
  }

  if outcome.needed_loop is some(needed) { found.push(too_short(needed)) }
  if not outcome.held_back.is_empty() {
    timely = if outcome.needed_loop is none { "" } else { " that ends in time for the loop" }
    found.push("held back {outcome.held_back.size} of the mix, for want of a clear path{timely}")
  }

  found
}
