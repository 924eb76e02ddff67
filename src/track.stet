// Turns a piece's keys into those that are written, which take it the same way with fewer.
part proofs/track

import ./geometry { Box, Point, Share, is_clear, is_covered, passing_is_clear }
import ./piece { Frame, Key, Piece, Pose }

// A piece's transforms, from the innermost out. Only `place` moves it: the others turn or shrink
// it about its own position, so they can't take it outside its radius.
pub table Channel | transform: Str {
  spin            | "rotate"
  face            | "scale"
  tilt            | "rotate"
  place           | "translate"
}

pub fn Channel.numbers(self, pose: Pose) -> (Int, Int) {
  match self {
    :spin => (pose.spin, 0)
    :face => (pose.face, 0)
    :tilt => (pose.tilt, 0)
    :place => (pose.at.x, pose.at.y)
  }
}

pub spec fn is_in_order(keys: [Key]) -> Bool {
  every i in 1..keys.size { keys[i - 1].frame < keys[i].frame }
}

pub spec fn is_clear_path(keys: [Key], box: Box, radius: Int) -> Bool {
  every i in 1..keys.size { is_clear(box, keys[i - 1].pose.at, keys[i].pose.at, radius) }
}

// A piece waits out of sight until it's released, and stays where it ends up.
pub fn whole_film(piece: Piece, length: Frame) -> List<Key> {
  require length > piece.latest().frame

  spec lead = Int(piece.keys[0].frame > 0)
  claim result.size == lead + piece.keys.size + 1
  claim result[lead..result.size - 1] == piece.keys
  claim result[0] == Key { ..piece.keys[0], frame: 0 }
  claim result[result.size - 1] == Key { ..piece.latest(), frame: length }
  claim is_in_order(result) and is_clear_path(result, piece.stage.greeting, piece.look.radius)

  var keys = List<Key>()
  if piece.keys[0].frame > 0 { keys.push(Key { ..piece.keys[0], frame: 0 }) }
  keys.extend(piece.keys)
  keys.push(Key { ..piece.latest(), frame: length })
  prove every i in 1..keys.size {
    is_clear(piece.stage.greeting, keys[i - 1].pose.at, keys[i].pose.at, piece.look.radius)
  } by {
    passing_is_clear(piece.stage.greeting, keys[i - 1].pose.at, keys[i].pose.at, piece.look.radius)
  }

  keys
}

// Whether a viewer that goes steadily from `from` to `to` is exactly at `key` in that key's frame.
pub spec fn is_on_the_way(from: Key, key: Key, to: Key, channel: Channel) -> Bool {
  opaque
  (a, b, c) = (channel.numbers(from.pose), channel.numbers(key.pose), channel.numbers(to.pose))
  (part, whole) = (key.frame - from.frame, to.frame - from.frame)
  (b.0 - a.0) * whole == (c.0 - a.0) * part and (b.1 - a.1) * whole == (c.1 - a.1) * part
}

// Whether one steady step from key `first` to key `last` passes through all of those between.
pub spec fn is_straight(keys: [Key], first: Int, last: Int, channel: Channel) -> Bool {
  0 <= first < last < keys.size
    and every i in first + 1..last { is_on_the_way(keys[first], keys[i], keys[last], channel) }
}

// Whether `from` and `to` are two of the keys, and one steady step can stand for all between them.
pub spec fn is_shortcut(from: Key, to: Key, keys: [Key], channel: Channel) -> Bool {
  any first in 0..keys.size {
    keys[first] == from
      and any last in 0..keys.size { keys[last] == to and is_straight(keys, first, last, channel) }
  }
}

// Leaves out each key that a viewer would pass through anyway, exactly and at the same time.
pub fn without_straight_runs(keys: [Key], channel: Channel) -> List<Key> {
  proved require keys.size >= 2 and is_in_order(keys)
  claim result.size >= 2 and result[0] == keys[0] and result[result.size - 1] == keys[keys.size - 1]
  claim every i in 1..result.size { is_shortcut(result[i - 1], result[i], keys, channel) }

  var bends: List<Key> = [keys[0]]
  spec var kept = 0
  for i in 1..keys.size {
    invariant bends[bends.size - 1] == keys[kept] and (kept > 0) == (bends.size >= 2)
    invariant if i < keys.size { is_straight(keys, kept, i, channel) } else { kept == i - 1 }

    if i == keys.size - 1 or is_bend(keys[i - 1], keys[i], keys[i + 1], channel) {
      bends.push(keys[i])
      spec kept = i
    } else {
      proof run_goes_on(keys, kept, i, channel)
    }
  }

  bends
}

fn is_bend(before: Key, key: Key, after: Key, channel: Channel) -> Bool {
  claim result == not is_on_the_way(before, key, after, channel)

  (a, b, c) = (channel.numbers(before.pose), channel.numbers(key.pose), channel.numbers(after.pose))
  (coming, going) = (key.frame - before.frame, after.frame - key.frame)
  (b.0 - a.0) * going != (c.0 - b.0) * coming or (b.1 - a.1) * going != (c.1 - b.1) * coming
}

// A path that's made of shortcuts through a clear one is clear too. That doesn't follow from
// `Box.lets_pass`, since a long step can go round a corner of the box that its short ones missed.
pub proof fn stays_clear(keys: [Key], bends: [Key], box: Box, radius: Int) {
  require is_in_order(keys), is_clear_path(keys, box, radius)
  require every i in 1..bends.size { is_shortcut(bends[i - 1], bends[i], keys, :place) }
  claim is_clear_path(bends, box, radius)

  prove every first in 0..keys.size {
    every last in 0..keys.size {
      if is_straight(keys, first, last, :place) {
        is_clear(box, keys[first].pose.at, keys[last].pose.at, radius)
      }
    }
  } by {
    run_is_clear(keys, first, first, last, box, radius)
  }
}
