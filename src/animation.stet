// Draws a film's pieces as SVG that animates itself, with SMIL and no script. A viewer that can't
// animate shows the film's last picture.
import markup
import ./film { Film, fade }
import ./piece { Frame, Key, Piece, Pose, frames_per_second }
import ./sprites
import ./track { Channel, is_clear_path }

fn value(channel: Channel, pose: Pose) -> Text {
  match channel {
    :spin => "{pose.spin}"
    :face => "1 {F64(pose.face) / 100.0}"
    :tilt => "{pose.tilt}"
    :place => "{pose.at.x} {pose.at.y}"
  }
}

pub fn animate(film: Film) -> Html {
  // Everything that moves or fades is timed by the film's whole length, so it all repeats together.
  claim before Timeline.element(timed, _, _, _) { timed.length == film.length }

  length = film.length
  timeline = Timeline(length)
  pieces = film.pieces.map(piece => animate_piece(piece, timeline))
  fading =
    timeline.element(`animate attributeName="opacity"`, ["1", "1", "0"], [0, length - fade, length])

  "{sprites.definitions()}\n<g id='pieces'>{fading}\n{pieces}</g>"
}

// SMIL gives a time as a share of the whole. `shares` has one for each frame, including the last.
data Timeline { length: Frame, seconds: Text, shares: List<Text> }

fn Timeline.new(length: Frame) -> Timeline {
  places = "{length}".size + 2  // That places each frame to a hundredth of itself.
  shares = List.filled_by(length + 1, frame => match frame {
    0 => "0"
    _ if frame == length => "1"
    else => "{(F64(frame) / F64(length)).to_fixed(places).trim_prefix("0")}"
  })

  Timeline { length, seconds: "{F64(length) / F64(frames_per_second)}", shares }
}

// markup has no checked way to fill in SMIL's attributes. Only numbers that this module has
// formatted go into them, and nothing from the card's text.
fn Timeline.element(self, opening: Str, values: [Text], frames: [Frame]) -> Html {
  times = frames.map(frame => @shares[frame]).join(";")
  timing = "keyTimes=\"{times}\" dur=\"{@seconds}s\" repeatCount=\"indefinite\""
  markup.any_html("<{opening} values=\"{values.join(";")}\" {timing}/>")
}

fn Timeline.motion(self, channel: Channel, keys: [Key]) -> Html {
  @element(
    "animateTransform attributeName=\"transform\" type=\"{channel.transform}\"",
    keys.map(key => value(channel, key.pose)),
    keys.map(key => key.frame),
  )
}

fn animate_piece(piece: Piece, timeline: Timeline) -> Html {
  // The path that's written keeps clear of the greeting, and out of the ground.
  claim before Timeline.motion(_, channel, keys) {
    if channel is :place { is_clear_path(keys, piece.stage.greeting, piece.look.radius) }
  }

  claim before Timeline.motion(_, _, keys) {
    every key in keys { key.pose.at.y <= piece.stage.ground }
  }

  keys = track.whole_film(piece, timeline.length)
  last = piece.latest()
  var drawn = sprites.sprite(piece.look)
  for channel in Channel.all {
    bends = track.without_straight_runs(keys, channel)
    proof if channel is :place {
      track.stays_clear(keys, bends, piece.stage.greeting, piece.look.radius)
    }

    final = value(channel, last.pose)
    if bends.any(key => channel.numbers(key.pose) != channel.numbers(last.pose)) {
      motion = timeline.motion(channel, bends)
      drawn = "<g transform='{channel.transform}({final})'>{motion}{drawn}</g>"
    } else if channel is :place or final != value(channel, Pose { at: last.pose.at }) {
      drawn = "<g transform='{channel.transform}({final})'>{drawn}</g>"
    }
  }

  "{drawn}\n"
}
