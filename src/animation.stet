// Draws a film's pieces as SVG that animates itself, with SMIL and no script. A viewer that can't
// animate shows the film's last picture.
import markup
import ./film { Film }
import ./piece { Frame, Key, Piece, Pose, frames_per_second }
import ./sprites

// The pieces fade out at the end, so that the piles don't blink away as the film repeats.
const fade = frames_per_second

// A piece's transforms, from the innermost out. Only `place` moves it: the others turn or shrink
// it about its own position, so they can't take it outside its radius.
table Channel | transform: Str {
  spin        | "rotate"
  face        | "scale"
  tilt        | "rotate"
  place       | "translate"
}

fn Channel.numbers(self, pose: Pose) -> (Int, Int) {
  match self {
    :spin => (pose.spin, 0)
    :face => (pose.face, 0)
    :tilt => (pose.tilt, 0)
    :place => (pose.at.x, pose.at.y)
  }
}

fn Channel.value(self, pose: Pose) -> Text {
  match self {
    :spin => "{pose.spin}"
    :face => "1 {F64(pose.face) / 100.0}"
    :tilt => "{pose.tilt}"
    :place => "{pose.at.x} {pose.at.y}"
  }
}

pub fn animate(film: Film) -> Html {
  length = film.length()
  timeline = Timeline(length)
  pieces = film.pieces.map(piece => animate_piece(piece, timeline))
  fading =
    timeline.element(`animate attributeName="opacity"`, ["1", "1", "0"], [0, length - fade, length])

  "{sprites.definitions()}\n<g id='pieces'>{fading}\n{pieces}</g>"
}

// SMIL gives a time as a share of the whole. `shares` has one for each frame, including the last.
data Timeline { length: Frame, seconds: Text, shares: List<Text> }

fn Timeline.new(length: Frame) -> Timeline {
  places = "{length}".size + 2  // That places each frame to a hundredth of itself.
  shares = List.filled_by(length + 1, frame => match frame {
    0 => "0"
    _ if frame == length => "1"
    else => "{(F64(frame) / F64(length)).to_fixed(places).trim_prefix("0")}"
  })

  Timeline { length, seconds: "{F64(length) / F64(frames_per_second)}", shares }
}

// markup has no checked way to fill in SMIL's attributes. Only numbers that this module has
// formatted go into them, and nothing from the card's text.
fn Timeline.element(self, opening: Str, values: [Text], frames: [Frame]) -> Html {
  times = frames.map(frame => @shares[frame]).join(";")
  timing = "keyTimes=\"{times}\" dur=\"{@seconds}s\" repeatCount=\"indefinite\""
  markup.any_html("<{opening} values=\"{values.join(";")}\" {timing}/>")
}

fn animate_piece(piece: Piece, timeline: Timeline) -> Html {
  // A piece waits out of sight until it's released, and stays where it ends up.
  (first, last) = (piece.keys[0], piece.latest())
  var keys = List<Key>()
  if first.frame > 0 { keys.push(Key { ..first, frame: 0 }) }
  keys.extend(piece.keys)
  keys.push(Key { ..last, frame: timeline.length })

  var drawn = sprites.sprite(piece.look)
  for channel in Channel.all {
    bends = without_straight_runs(keys, channel)
    final = channel.value(last.pose)
    if bends.any(key => channel.numbers(key.pose) != channel.numbers(last.pose)) {
      motion = timeline.element(
        "animateTransform attributeName=\"transform\" type=\"{channel.transform}\"",
        bends.map(key => channel.value(key.pose)),
        bends.map(key => key.frame),
      )

      drawn = "<g transform='{channel.transform}({final})'>{motion}{drawn}</g>"
    } else if channel is :place or final != channel.value(Pose { at: last.pose.at }) {
      drawn = "<g transform='{channel.transform}({final})'>{drawn}</g>"
    }
  }

  "{drawn}\n"
}

// Leaves out each key that a viewer would pass through anyway, exactly and at the same time.
fn without_straight_runs(keys: [Key], channel: Channel) -> List<Key> {
  var bends = List<Key>()
  for i, key in keys {
    if i == 0 or i == keys.size - 1 or is_bend(keys[i - 1], key, keys[i + 1], channel) {
      bends.push(key)
    }
  }

  bends
}

fn is_bend(before: Key, key: Key, after: Key, channel: Channel) -> Bool {
  (a, b, c) = (channel.numbers(before.pose), channel.numbers(key.pose), channel.numbers(after.pose))
  (coming, going) = (key.frame - before.frame, after.frame - key.frame)
  (b.0 - a.0) * going != (c.0 - b.0) * coming or (b.1 - a.1) * going != (c.1 - b.1) * coming
}
