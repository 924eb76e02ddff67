// Fits the message into its box. Lines are in pixels and not tenths, to keep fonts small.
import unicode
import ./geometry { Box, to_pixels }

// Chromium draws no font larger than this, and would squash the line.
pub type FontSize = F64 where it <= 10_000.0

pub type Direction = ltr | rtl

// `x` is the line's middle and `y` its baseline. The viewer's font isn't known, so `length` is an
// estimate that the viewer is told to stretch or squeeze the line to. Some take no notice, so
// `size` leaves room for a line that's wider than that.
pub data Line { text: Text, x: F64, y: F64, size: FontSize, length: F64, direction: Direction }

// In ems: how tall a line is, and how far below its top the baseline is.
const line_spacing = 1.25
const baseline_depth = 0.93

// The lines take up no more of the box's height than this.
const share_of_height = 0.92

pub fn lay_out(message: Str, box: Box) -> List<Line> {
  // A browser draws Unicode's own separators as spaces, but librsvg would start a line there.
  spaced = message.replace("\u{2028}", " ").replace("\u{2029}", " ")
  texts = spaced.lines().map(line => line.trim())
  widest = texts.map(text => in_ems(text, greatest_width)).max() else return []
  if widest == 0.0 { return [] }

  height_in_ems = F64(texts.size) * line_spacing
  (width, height) = (to_pixels(box.right - box.left), to_pixels(box.bottom - box.top))
  size = min(width / widest, share_of_height * height / height_in_ems)
  x = to_pixels(box.left) + width / 2.0
  top = to_pixels(box.top) + (height - size * height_in_ems) / 2.0
  var lines = List<Line>()
  for index, text in texts {
    y = top + size * (F64(index) * line_spacing + baseline_depth)
    length = size * in_ems(text, usual_width)
    lines.push(Line { text, x, y, size, length, direction: direction_of(text) })
  }

  lines
}

// A line reads as its first letter does. Unicode sets these ranges aside for right-to-left scripts.
fn direction_of(text: Str) -> Direction {
  first = text.chars.first_where(unicode.is_letter) else return :ltr
  match Int(first) {
    0x590..=0x8FF | 0xFB1D..=0xFDFF | 0xFE70..=0xFEFF => :rtl
    0x10800..=0x10FFF | 0x1E800..=0x1EFFF => :rtl
    else => :ltr
  }
}

// A viewer draws a run of spaces as one, and an emoji of several characters as one.
fn in_ems(text: Str, width_of: fn(Str) -> F64) -> F64 {
  drawn = text.words().list().join(" ")
  unicode.graphemes(drawn).map(width_of).sum()
}

fn usual_width(letter: Str) -> F64 {
  columns = unicode.display_width(letter)
  match letter[0] {
    ' ' | 'i' | 'j' | 'l' | 'f' | 't' | 'I' | '.' | ',' | '\'' | '!' => 0.3
    'm' | 'w' => 0.74
    'M' | 'W' => 0.9
    _ if columns == 1 and letter.chars.any(unicode.is_upper) => 0.68
    else => 0.5 * F64(columns)
  }
}

const plain_english =
  ascii_set_where(c => c is 'a'..='z' | 'A'..='Z' | '0'..='9' | ' ' | '.' | ',' | '\'' | '!')

// The estimate is made for plain English, which gets this many times its usual width. It's only a
// guess at anything else, which gets this many ems more.
const english_stretch = 1.2
const spare_ems = 0.5

fn greatest_width(letter: Str) -> F64 {
  usual = usual_width(letter)
  is_english = letter.bytes.all(byte => plain_english.has(byte))
  if is_english { english_stretch * usual } else { usual + spare_ems }
}

test "every line fits in the box" (message: Text, width: u16, height: u16) {
  box = Box { left: 0, top: 0, right: 1 + Int(width), bottom: 1 + Int(height) }
  for line in lay_out(message, box) {
    expect line.length <= F64(box.right) / 10.0
    expect line.y - 0.9 * line.size >= 0.0 and line.y + 0.3 * line.size <= F64(box.bottom) / 10.0
  }
}

test "a blank message has no lines" {
  expect lay_out(each("", " \n "), Box { left: 0, top: 0, right: 90, bottom: 90 }).is_empty()
}

test "an emoji or a run of spaces takes the room that a viewer gives it" {
  family = "👨\u{200D}👩\u{200D}👧\u{200D}👦"
  emoji = each(family, "❤\u{FE0F}", "👋🏽")
  expect in_ems(emoji, usual_width) == in_ems("🍂", usual_width)
  expect in_ems("Love,      Ann", usual_width) == in_ems("Love, Ann", usual_width)
}

test "a capital is taken for one in any alphabet, so a browser doesn't squeeze it" {
  expect usual_width(each("Н", "Λ", "Ø", "É")) == usual_width("H")
}

test "plain English fills most of its box's width, and leaves room for a wider font" {
  [line] = lay_out("Happy holidays", Box { left: 0, top: 0, right: 3000, bottom: 1000 })
    else panic("there's one line")

  // The line is 6.58 ems long, so at these sizes it's about 248 to 276 of the box's 300 pixels.
  expect 0.9 * 41.95 <= line.size < 41.95
}
