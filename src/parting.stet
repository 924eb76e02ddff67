// The air that parts above the greeting's box and closes beneath it. It's steady, and it doesn't
// keep anything out of the box: it only makes more of the releases that are tried go clear.
//
// A stream goes round each side that has room. Above the box it's squeezed evenly toward its bank,
// so that its pieces stay spread out. It hurries through the channel, and then widens again.
//
//   bank        divide        bank
//    |     stream /\ stream    |
//    |         /      \        |    above
//    | channel [ box  ] channel|
//    |         \      /        |    below
//    |            \/           |
import ./card { Card, Strength }
import ./geometry { Box, nearest_whole, pixel, to_pixels }

// Lengths are in pixels, and speeds in pixels a second.
pub type Parting {
  pub readonly around: Strength,
  pace: F64,
  streams: List<Stream>,
  above: Bend,
  below: Bend,
}

// `inward` is 1 if the box is to the right of the bank, and -1 if it's to the left. The stream is
// `width` wide where it's undisturbed, and narrower by `squeeze` beside the box.
data Stream { bank: F64, inward: F64, width: F64, squeeze: F64 }

// The heights between which the streams narrow, or widen.
data Bend { top: F64, height: F64 }

// No stream goes through a narrower gap between the box and the card's side.
const narrowest_gap = 30

// A stream takes up no more of a gap than the box's width and this, so far air isn't disturbed.
const spare_width = 100

// A stream keeps this far from the box, since a piece reaches beyond its middle.
const clearance = 18.0

// A shorter bend would be a kink. Where this doesn't fit, only part of the bend is on the card.
const shortest_bend = 60.0

// A stream narrows by at most this many pixels for each of its bend's, unless room is short.
const widest_turn = 2.0

// About how many seconds a piece takes to follow the air.
const lag = 0.3

// `pace` is the speed of the air that carries a typical piece as far sideways as it falls. Returns
// none if the air has nothing to do.
pub fn Parting.of(card: Card, pace: F64) -> Parting? {
  claim if result is some(parting) { parting.around == card.weather.around }
  claim (result is none)
    == (card.weather.around == 0
      or (card.greeting.left < 30 * 10 and card.width - card.greeting.right < 30 * 10))

  around = card.weather.around
  if around == 0 { return none }
  streams = streams_of(card)
  squeeze = (try streams.max_by(stream => stream.squeeze)).squeeze

  // Weaker air has to start sooner. Halfway through a bend, it blows at 1.5 times its average.
  wanted = max(1.5 * squeeze * pace / F64(around), squeeze / widest_turn)
  (top, bottom) = (to_pixels(card.greeting.top) - clearance, to_pixels(card.greeting.bottom))
  rise = max(min(wanted, top), shortest_bend)
  drop = max(min(wanted, to_pixels(card.ground) - lag * pace - bottom), shortest_bend)
  above = Bend { top: top - rise, height: rise }
  Parting { around, pace, streams, above, below: Bend { top: bottom, height: drop } }
}

// The streams share the sky above the box as they share the room beside it.
fn streams_of(card: Card) -> List<Stream> {
  Box { left, right, .. } = card.greeting
  (left_room, right_room) = (room_in(left, right - left), room_in(card.width - right, right - left))
  if left_room + right_room == 0 { return [] }
  crowding = F64(right - left) / F64(left_room + right_room)
  var streams = List<Stream>()
  if left_room > 0 {
    streams.push(Stream(left - left_room, 1.0, left_room, crowding))
  }

  if right_room > 0 {
    streams.push(Stream(right + right_room, -1.0, right_room, crowding))
  }

  streams
}

fn room_in(gap: Int, box_width: Int) -> Int {
  if gap < narrowest_gap * pixel { 0 } else { min(gap, Size(box_width) + spare_width * pixel) }
}

// `bank` and `room` are in the card's units. `crowding` is the box's width over the room beside it.
fn Stream.new(bank: Int, inward: F64, room: Int, crowding: F64) -> Stream {
  sky = crowding * to_pixels(room)
  Stream { bank: to_pixels(bank), inward, width: to_pixels(room) + sky, squeeze: sky + clearance }
}

// Rises smoothly from 0 above the bend to 1 below it.
fn Bend.progress(self, y: F64) -> F64 { smoothstep((y - @top) / @height) }

// How much that rises in a pixel.
fn Bend.rate(self, y: F64) -> F64 {
  share = ((y - @top) / @height).clamp(0.0, 1.0)
  6.0 * share * (1.0 - share) / @height
}

// Rises from 0 to 1 as `amount` does, but starts and ends level.
fn smoothstep(amount: F64) -> F64 {
  share = amount.clamp(0.0, 1.0)
  share * share * (3.0 - 2.0 * share)
}

// What's added to the wind. One pixel a second is the least that a frame can show, and in whole
// numbers the limit is exact.
pub data Flow { across: Int = 0, down: Int = 0 }

// Whether a flow is no faster than `around`, and has nothing upward in it.
pub spec fn is_within(flow: Flow, around: Int) -> Bool {
  flow.across * flow.across + flow.down * flow.down <= around * around and flow.down >= 0
}

pub fn Parting.at(self, x: F64, y: F64) -> Flow {
  claim is_within(result, @around)

  for stream in @streams {
    depth = (x - stream.bank) * stream.inward
    if depth >= stream.width { continue }
    across = nearest_whole(@sweep(stream, depth, y) * stream.inward).clamp(-@around, @around)
    return Flow {
      across,
      down: nearest_whole(@hurry(stream, depth, y)).clamp(0, @around - across.abs()),
    }
  }

  Flow {}
}

// The speed away from the bank that would keep a piece in its place in the stream. `depth` is how
// far it is from the bank. The air dies away toward the divide: abruptly above the box, to leave
// few pieces there, and sooner below it, so that they have time to stop.
fn Parting.sweep(self, stream: Stream, depth: F64, y: F64) -> F64 {
  followed = y - lag * @pace
  parted = @above.progress(followed) - @below.progress(followed)
  share = (depth / (stream.width - parted * stream.squeeze)).clamp(0.0, 1.0)
  pace = @pace + min(@hurry(stream, depth, followed), F64(@around))
  speed = share * stream.squeeze * (@below.rate(y) - @above.rate(y)) * pace
  to_divide = stream.width - depth
  speed.clamp(-3.0 * to_divide / lag, to_divide / lag)
}

// A stream runs faster where it's narrow, as water does, until a piece falls at twice its own
// speed. That leaves a gust less time to blow the piece into the box or off the card.
fn Parting.hurry(self, stream: Stream, depth: F64, y: F64) -> F64 {
  channel = stream.width - stream.squeeze
  entered = smoothstep((y - @above.top - @above.height) / shortest_bend + 0.5)
  passed = smoothstep((y - @below.top) / shortest_bend + 0.5)
  share = smoothstep(min(1.0 + depth / channel, (stream.width - depth) / stream.squeeze))
  share * (entered - passed) * min(stream.squeeze / channel, 1.0) * @pace
}
