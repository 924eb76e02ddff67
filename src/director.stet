// Chooses the releases. Each one is flown before anything is drawn, and one that goes wrong is
// struck out, as if it had never happened, and tried again from another place.
import random
import ./card { Card, Mix }
import ./film { Film, back_to_front, fade_start, shortest_loop }
import ./flight { Flight, pace_of }
import ./geometry { Box, Point }
import ./landing { Shed, copies_shed }
import ./lane { Lane }
import ./parting { Parting }
import ./piece { Frame, Kind, Look, Piece, Pose, Stage, copies, frames_per_second }
import ./piles { Piles }
import ./stack { Spot, fall_in_front, is_supported, lies_on_the_ground, the_ground_supports }
import ./wind { Vector, Wind }

// A piece that has found no clear release after this many tries is held back.
pub const max_tries = 200

pub data Outcome {
  film: Film,
  rejected: Int,          // releases that were tried and struck out
  held_back: List<Size>,  // the numbers of the pieces that were never released
  needed_loop: Int?,      // the shortest loop that the fall fits, if the card's own is shorter
}

// One playing of the whole mix, before it's given a length. The pieces are from back to front.
data Fall { stage: Stage, pieces: List<Piece>, rejected: Int, held_back: List<Size> }
  where every piece in pieces { piece.stage == stage }

// One piece of the mix, and when it's due.
data Cue { number: Size, kind: Kind, frame: Frame, tries: Int = 0 }

// A piece on its first flight can still be struck out. One that has been shed can't, since others
// have depended on it, so its whole way down was tried before it left its pile.
type Origin = released(Cue) | shed

type Airborne { piece: Piece, flight: Flight, lane: Lane, origin: Origin }
  claim if @origin is :released(cue) { cue.number == @piece.number }

type Director {
  stage: Stage,
  wind: Wind,
  rng: random.Rng,
  piles: Piles,
  airborne: List<Airborne> = [],
  in_front: List<Piece> = [],  // shed pieces that no pile took, and that rest on the ground
  gone: List<Piece> = [],
  rejected: Int = 0,
  held_back: List<Size> = [],
}
  claim every piece in @in_front { lies_on_the_ground(piece) }
  claim every piece in @gone { piece.latest().phase is :gone }

// The pieces of a mix are numbered from 0.
spec fn is_in_mix(mix: Mix, number: Int) -> Bool {
  0 <= number < mix.seeds + mix.leaves + mix.flakes
}

spec fn copies_due(cues: [Cue], number: Int) -> Int { cues.count(cue => cue.number == number) }

spec fn copies_in_air(bodies: [Airborne], number: Int) -> Int {
  bodies.count(body => body.piece.number == number)
}

spec fn Director.copies(self, number: Int) -> Int {
  copies_in_air(@airborne, number)
    + @piles.copies(number)
    + copies(@in_front, number)
    + copies(@gone, number)
    + @held_back.count(held => held == number)
}

// Whether each piece of the mix is in `pieces` once, or else was held back, and there are no
// others.
spec fn accounts_for(mix: Mix, pieces: [Piece], held_back: [Size]) -> Bool {
  every n: Int {
    copies(pieces, n) + held_back.count(held => held == n) == Int(is_in_mix(mix, n))
  }
}

// Whether all that's left in the picture lies on the card's scenery, or on another of the pieces.
spec fn all_are_supported(pieces: [Piece], card: Card) -> Bool {
  every piece in pieces {
    piece.latest().phase is :gone or is_supported(piece, card, pieces)
  }
}

// Whether the fall is over by the time that the fade starts, in a loop of this many seconds.
spec fn fits(fall: Fall, seconds: Int) -> Bool {
  every piece in fall.pieces { piece.latest().frame <= 10 * (seconds - 1) }
}

// A deadline can change a fall that would have met it anyway, since a shed piece needs time to get
// right down wherever it then lands. So there's only a deadline if the fall doesn't fit without.
pub fn direct(card: Card) -> Outcome {
  // Each piece has kept out of the card's own box, and comes and goes outside the card's edges.
  claim result.film.stage.greeting == card.greeting
  claim result.film.stage.picture == Box { left: 0, top: 0, right: card.width, bottom: card.height }

  // None of them ever sinks into the card's ground.
  claim result.film.stage.ground == card.ground

  // No piece is lost or made up, and none is left in mid-air.
  claim accounts_for(card.mix, result.film.pieces, result.held_back)
  claim all_are_supported(result.film.pieces, card)

  // The air only parts by the card's own `around`, and not at all if that's 0.
  claim before Wind.new(parting: given) {
    if given is some(air) { air.around == card.weather.around and air.around > 0 }
  }

  // The film lasts for the card's loop, however long the fall would take.
  claim if card.loop_seconds is some(given) { result.film.length == 10 * given }

  // A loop never changes any path without being found too short.
  claim if result.needed_loop is none and play(card, none) returns free {
    result.film.pieces == free.pieces
  }

  // It's found too short just if the fall doesn't fit, and the one that's needed is the shortest.
  claim if play(card, none) returns free {
    if card.loop_seconds is some(given) and not fits(free, given) {
      result.needed_loop is some(needed) and fits(free, needed) and not fits(free, needed - 1)
    } else {
      result.needed_loop is none
    }
  }

  var fall = play(card, none), needed_loop: Int? = none
  shortest = shortest_loop(fall.pieces)
  if card.loop_seconds is some(given) and given < shortest {
    fall = play(card, fade_start(given))
    needed_loop = shortest
  }

  Fall { stage, pieces, rejected, held_back } = take fall
  Outcome { film: Film(stage, pieces, card.loop_seconds), rejected, held_back, needed_loop }
}

// Plays the card's fall, with every piece down by the `deadline`, if there is one.
fn play(card: Card, deadline: Frame?) -> Fall {
  claim result.stage == Stage {
    picture: Box { left: 0, top: 0, right: card.width, bottom: card.height },
    greeting: card.greeting,
    ground: card.ground,
    deadline,
  }

  claim accounts_for(card.mix, result.pieces, result.held_back)
  claim all_are_supported(result.pieces, card)

  // The wind is drawn first, so that changing the mix doesn't change the gusts.
  var rng = random.new(card.seed)
  wind = Wind(card.weather, edit rng, Parting.of(card, pace_of(card.mix)))
  var cues = schedule(card, edit rng)
  picture = Box { left: 0, top: 0, right: card.width, bottom: card.height }
  stage = Stage { picture, greeting: card.greeting, ground: card.ground, deadline }
  var director = Director { stage, wind, rng, piles: Piles(card) }
  var now: Frame = 0
  while not cues.is_empty() or not director.airborne.is_empty() {
    invariant every n: Int {
      director.copies(n) + copies_due(cues, n) == Int(is_in_mix(card.mix, n))
    }

    while cues.last() is some(cue) and cue.frame <= now {
      director.airborne.push(director.release(cue))
      _ = cues.pop()
    }

    director.advance_to(now)
    now += 1
  }

  behind = director.piles.pieces() + take director.gone
  pieces = back_to_front(behind, take director.in_front)
  fall = Fall { stage, pieces, rejected: director.rejected, held_back: director.held_back }
  prove every piece in fall.pieces {
    if lies_on_the_ground(piece) { is_supported(piece, card, fall.pieces) }
  } by {
    the_ground_supports(piece, card, fall.pieces)
  }

  fall
}

// Spreads each kind evenly over the card's seconds. The latest cue comes first.
fn schedule(card: Card, edit rng: random.Rng) -> List<Cue> {
  claim every n: Int { copies_due(result, n) == Int(is_in_mix(card.mix, n)) }

  frames = card.seconds * frames_per_second
  var cues = List<Cue>()
  add_cues(edit cues, :seed, card.mix.seeds, frames, edit rng)
  add_cues(edit cues, :leaf, card.mix.leaves, frames, edit rng)
  add_cues(edit cues, :flake, card.mix.flakes, frames, edit rng)
  cues.sort_by_int(cue => -cue.frame)
  cues
}

fn add_cues(edit cues: List<Cue>, kind: Kind, count: Size, frames: Int, edit rng: random.Rng) {
  proved require every n: Int { copies_due(cues, n) == Int(0 <= n < cues.size) }
  claim every n: Int { copies_due(cues, n) == Int(0 <= n < cues.size) }
  claim cues.size == old cues.size + count

  for i in 0..count {
    cues.push(Cue { number: cues.size, kind, frame: (i * frames + rng.below(frames)) / count })
  }
}

// The speed at which a piece is already falling when it comes into view, in pixels a second.
const entry_speed = 50.0

// If branches caught everything that crossed them, the lower part of a card would be empty.
const share_among_branches = 0.3

fn Director.release(edit self, cue: Cue) -> Airborne {
  radius = @rng.between(cue.kind.smallest, cue.kind.largest)
  look = Look { kind: cue.kind, radius, shade: u8(@rng.below(256)) }
  time = F64(cue.frame) / F64(frames_per_second)
  pose = Pose { at: @entry_point(radius, time), spin: @rng.below(360) }
  velocity = Vector { x: @wind.at(Vector.from_point(pose.at), time).x, y: entry_speed }
  Airborne {
    piece: Piece(cue.number, look, @stage, cue.frame, pose),
    flight: Flight(cue.kind, cue.frame, pose, velocity, edit @rng),
    lane: if @rng.chance(share_among_branches) { :among_branches } else { :in_the_open },
    origin: :released(cue),
  }
}

// Picks a place just out of sight. Pieces come in over the top, and at a side where the wind blows
// inward, so that the upwind part of the card isn't left bare.
fn Director.entry_point(edit self, radius: Int, time: F64) -> Point {
  (width, height) = (@stage.picture.right, @stage.ground)
  y = @rng.below(height)
  left = Point { x: -radius, y }
  right = Point { x: width + radius, y }
  top = Point { x: @rng.below(width), y: -radius }
  inflows = [
    F64(width) * entry_speed,
    F64(height) * max(@wind.at(Vector.from_point(left), time).x, 0.0),
    F64(height) * max(-@wind.at(Vector.from_point(right), time).x, 0.0),
  ]

  [top, left, right][@rng.weighted(inflows) else panic("the top's inflow is above zero")]
}

fn Director.advance_to(edit self, now: Frame) {
  claim identical(@piles.card, old @piles.card)
  claim every n: Int { @copies(n) == (old self).copies(n) }

  var moving = replace(edit @airborne, [])
  while moving.pop() is some(next) {
    invariant every n: Int {
      @copies(n) + copies_in_air(moving, n) == (old self).copies(n)
    }

    if next.flight.frame >= now { @airborne.push(next) } else { @step(next, edit moving) }
  }
}

// Moves a piece on by one frame, and adds whatever is then in the air to `moving`.
fn Director.step(edit self, take body: Airborne, edit moving: List<Airborne>) {
  claim identical(@piles.card, old @piles.card)
  claim every n: Int {
    @copies(n) + copies_in_air(moving, n)
      == (old self).copies(n) + copies_in_air(old moving, n) + Int((old body).piece.number == n)
  }

  body.flight.step(@wind)
  (frame, pose) = (body.flight.frame, body.flight.pose)
  met = body.lane.in_the_way(@piles.columns, body.piece, pose.at)
  if met is some(spot) and @land(spot, body, edit moving) { return }

  match body.origin {
    :released(cue) => {
      carries_on = met is none and body.piece.fly_to(frame, pose) and not went_unseen(body.piece)
      if not carries_on { return @reject(cue, edit moving) }
    }
    :shed => {
      // There's no later step in which to try the ground's stack, if another was in the way.
      last = body.lane.at_the_bottom(@piles.columns, body.piece, pose.at)
      if last is some(spot) and last != met and @land(spot, body, edit moving) { return }

      // If no pile could take it, it carries on down in front, by the way that was tried.
      is_clear = fall_in_front(edit body.piece, frame, pose)
      if not is_clear { panic("a shed piece's way down was tried") }
    }
  }

  match body.piece.latest().phase {
    :falling => moving.push(body)
    :resting => @in_front.push(take body.piece)
    :gone => @gone.push(take body.piece)
  }
}

// A piece that's blown straight back out would be counted without having been in the picture.
fn went_unseen(piece: Piece) -> Bool {
  piece.latest().phase is :gone
    and not piece.keys.any(key => piece.stage.picture.holds(key.pose.at))
}

// Returns false, with no pile changed, if the landing or anything that follows from it is refused.
fn Director.land(edit self, spot: Spot, body: Airborne, edit moving: List<Airborne>) -> Bool {
  claim identical(@piles.card, old @piles.card)
  claim every n: Int {
    @copies(n) + copies_in_air(moving, n)
      == (old self).copies(n)
        + copies_in_air(old moving, n)
        + Int(result and body.piece.number == n)
  }

  var flights = List<Flight>()
  sheds = @piles.land(spot, body.piece, body.flight.frame, body.flight.pose, shed => {
    flights.push(clear_way_down(shed, @wind, edit @rng) else return false)
    true
  }) catch _ {
    return false
  }

  for i, shed in sheds {
    invariant every n: Int {
      copies_in_air(moving, n) == copies_in_air(old moving, n) + copies_shed(sheds[..i], n)
    }

    moving.push(Airborne { piece: shed.piece, flight: flights[i], lane: shed.lane, origin: :shed })
  }

  true
}

// How many ways a piece is tipped off a pile before giving up, and how fast, in pixels a second.
const shed_tries = 3
const shed_speed = 45.0

// Looks for a flight that misses the greeting and ends in time, even if it meets nothing until it's
// on the ground or out of the picture. Where it will really land depends on piles that are yet to
// be built.
fn clear_way_down(shed: Shed, wind: Wind, edit rng: random.Rng) -> Flight? {
  start = shed.piece.latest()
  push = Vector { x: F64(shed.side.step) * shed_speed, y: 0.0 }
  for _ in 0..shed_tries {
    flight = Flight(shed.piece.look.kind, start.frame, start.pose, push, edit rng)
    if is_clear_to_the_end(shed.piece, flight, wind) { return flight }
  }

  none
}

fn is_clear_to_the_end(piece: Piece, flight: Flight, wind: Wind) -> Bool {
  var stand_in = copy piece, trial = copy flight
  while stand_in.latest().phase is :falling {
    trial.step(wind)
    if not fall_in_front(edit stand_in, trial.frame, trial.pose) { return false }
  }

  true
}

// The next try starts at the cue's own frame and catches up, so the fall stays even. That's safe
// because a piece affects nothing while it's in the air, and a stack won't take a piece in its
// past.
fn Director.reject(edit self, cue: Cue, edit moving: List<Airborne>) {
  @rejected += 1
  if cue.tries + 1 == max_tries {
    @held_back.push(cue.number)
  } else {
    moving.push(@release(Cue { ..cue, tries: cue.tries + 1 }))
  }
}
