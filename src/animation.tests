import ./geometry { Box, Point }
import ./piece { Look, Stage }

fn one_flake() -> Film {
  stage = Stage {
    picture: Box { left: 0, top: 0, right: 1000, bottom: 1000 },
    greeting: Box { left: 400, top: 400, right: 600, bottom: 600 },
    ground: 1000,
  }

  look = Look { kind: :flake, radius: 50, shade: 0 }
  var piece = Piece(0, look, stage, 2, Pose { at: Point { x: 100, y: -50 } })
  for (frame, x, y) in [(3, 100, 50), (5, 100, 250), (6, 120, 350), (10, 1050, 350)] {
    expect piece.fly_to(frame, Pose { at: Point { x, y }, spin: 10 * (frame - 2) })
  }

  Film(stage, [piece])
}

test "a path is written from the film's first frame to its last, with only its bends" {
  drawn = animate(one_flake()).into_text()
  expect drawn.contains(
    `values="100 -50;100 -50;100 250;120 350;1050 350;1050 350" keyTimes="0;.0400;.1000;.1200;.2000;1" dur="5s"`
  )
  expect drawn.contains(`values="0;0;80;80" keyTimes="0;.0400;.2000;1"`)
}

test "a viewer that can't animate sees the last pose" {
  expect animate(one_flake()).text().contains("<g transform='translate(1050 350)'>")
}

test "what never changes isn't animated" {
  expect animate(one_flake()).text().count("<animateTransform") == 2
}
