// The card that someone asks for, and how it's read from JSON. The file is in pixels, and a Card is
// in geometry's tenths of a pixel.
import json { Json }
import ./geometry { Box, Coordinate, Outline, Point, pixel, to_tenths }

// These ranges only keep the arithmetic in bounds. They're far beyond what a card needs.
type Side = Int where 1 <= it <= 10_000
type Offset = Int where 0 <= it <= 10_000
type Position = F64 where -100_000.0 <= it <= 100_000.0, "must be -100000 to 100000"
type Corners = List<(Position, Position)> where it.size >= 3, "needs at least three corners"
pub type Seconds = Int where 1 <= it <= 3600
pub type LoopSeconds = Int where 2 <= it <= 7200
pub type Count = Int where 0 <= it <= 100_000
pub type Breeze = Int where -1000 <= it <= 1000
pub type Strength = Int where 0 <= it <= 1000

// The most that a mix's pieces, times the card's height in pixels, may come to. Memory and the size
// of the file grow with both.
const most_falling = 20_000_000

type Message = Text where is_printable(it), "can't hold control characters, apart from \\n"

pub type Theme = dusk | night | dawn
pub data Mix { seeds: Count = 0, leaves: Count = 0, flakes: Count = 0 }

// All are in pixels a second, and a breeze above zero blows to the right. `around` is the most that
// the air may do to carry pieces round the greeting.
pub data Weather { breeze: Breeze = 8, gusts: Strength = 70, around: Strength = 0 }

data GreetingFile { text: Message, x: Offset, y: Offset, width: Side, height: Side }

data CardFile {
  width: Side = 800,
  height: Side = 560,
  greeting: GreetingFile,
  branches: List<Corners> = [],
  ledges: List<Corners> = [],
  ground: Offset = 24,
  mix: Mix,
  wind: Weather = Weather {},
  seconds: Seconds = 20,
  loop_seconds: LoopSeconds? = none,
  seed: Int = 1,
  theme: Theme = :dusk,
}

CardFile is Json {
  loop_seconds as "loop"
  null_is_none = false
}

pub data Card {
  width: Coordinate,
  height: Coordinate,
  message: Text,
  greeting: Box,
  branches: List<Outline>,
  ledges: List<Outline>,
  ground: Coordinate,  // the y of its surface
  mix: Mix,
  weather: Weather,
  seconds: Seconds,                   // how long pieces go on being released
  loop_seconds: LoopSeconds? = none,  // the film's whole length, if that isn't left to the fall
  seed: Int,
  theme: Theme,
}

pub data BadCard { message: Text }

spec fn is_box_of(box: Box, given: GreetingFile) -> Bool {
  box.left == 10 * given.x
    and box.top == 10 * given.y
    and box.right == 10 * (given.x + given.width)
    and box.bottom == 10 * (given.y + given.height)
}

pub fn parse(source: [u8]) -> Card {
  // The box is the one that the file gives, in tenths of a pixel.
  claim if succeeds {
    json.decode_strict<CardFile>(source) returns given
      and is_box_of(result.greeting, given.greeting)
  }

  // So is the ground, whose surface is the card's bottom edge if it has no depth.
  claim if succeeds {
    json.decode_strict<CardFile>(source) returns given
      and result.ground == 10 * (given.height - given.ground)
      and result.ground <= result.height
  }

  // So is the wind.
  claim if succeeds {
    json.decode_strict<CardFile>(source) returns given and result.weather == given.wind
  }

  // So is the loop's length.
  claim if succeeds {
    json.decode_strict<CardFile>(source) returns given and result.loop_seconds == given.loop_seconds
  }

  // Neither the ground nor any outline was found to overlap the box.
  claim if succeeds {
    result.greeting.bottom <= result.ground
      and every outline in result.branches + result.ledges { not result.greeting.overlaps(outline) }
  }

  // It isn't too large to play.
  claim if succeeds {
    (result.mix.seeds + result.mix.leaves + result.mix.flakes) * result.height <= 20_000_000 * 10
  }

  file = json.decode_strict<CardFile>(source) catch e { fail BadCard { message: "{e}" } }
  GreetingFile { text, x, y, width, height } = file.greeting
  if x + width > file.width or y + height > file.height {
    fail BadCard { message: "the greeting's box isn't inside the card" }
  }

  if y + height > file.height - file.ground {
    fail BadCard { message: "the ground overlaps the greeting's box" }
  }

  check_size(file.mix, file.height)
  greeting = Box {
    left: x * pixel,
    top: y * pixel,
    right: (x + width) * pixel,
    bottom: (y + height) * pixel,
  }

  Card {
    width: file.width * pixel,
    height: file.height * pixel,
    message: text,
    greeting,
    branches: outlines("branches", file.branches, greeting),
    ledges: outlines("ledges", file.ledges, greeting),
    ground: (file.height - file.ground) * pixel,
    mix: file.mix,
    weather: file.wind,
    seconds: file.seconds,
    loop_seconds: file.loop_seconds,
    seed: file.seed,
    theme: file.theme,
  }
}

fn check_size(mix: Mix, height: Side) {
  claim fails == ((mix.seeds + mix.leaves + mix.flakes) * height > 20_000_000)

  pieces = mix.seeds + mix.leaves + mix.flakes
  most = most_falling / height
  if pieces > most {
    limit = "a card {height} pixels high can have at most {most}"
    fail BadCard { message: "the mix has {pieces} pieces, but {limit}" }
  }
}

fn outlines(field: Str, shapes: [Corners], greeting: Box) -> List<Outline> {
  var found = List<Outline>()
  for index, corners in shapes {
    outline: Outline = corners.map(((x, y)) => Point { x: to_tenths(x), y: to_tenths(y) })
    if greeting.overlaps(outline) {
      fail BadCard { message: "{field}[{index}] overlaps the greeting's box" }
    }

    found.push(outline)
  }

  found
}

// XML has no way to write most control characters, or the last two of these.
fn is_printable(text: Str) -> Bool {
  text.chars.all(c => c == '\n' or Int(c) is not (0..=31 | 127..=159 | 0xFFFE | 0xFFFF))
}
