// Fits the message into its box. Lines are in pixels and not tenths, to keep fonts small.
import unicode
import ./geometry { Box, pixel }

// Chromium draws no font larger than this, and would squash the line.
pub type FontSize = F64 where it <= 10_000.0

pub type Direction = ltr | rtl

// `x` is the line's middle and `y` its baseline. The viewer's font isn't known, so `length` is an
// estimate that the viewer is told to stretch or squeeze the line to.
pub data Line { text: Str, x: F64, y: F64, size: FontSize, length: F64, direction: Direction }

const line_spacing = 1.25
const filled_share = 0.92

pub fn lay_out(message: Str, box: Box) -> List<Line> {
  texts = message.lines().map(line => line.trim())
  widest = texts.map(text => width_in_ems(text)).max() else return []
  if widest == 0.0 { return [] }

  height_in_ems = F64(texts.size) * line_spacing
  (width, height) = (in_pixels(box.right - box.left), in_pixels(box.bottom - box.top))
  size = filled_share * min(width / widest, height / height_in_ems)
  x = in_pixels(box.left) + width / 2.0
  top = in_pixels(box.top) + (height - size * height_in_ems) / 2.0
  var lines = List<Line>()
  for index, text in texts {
    y = top + size * (F64(index) * line_spacing + 0.93)
    length = size * width_in_ems(text)
    lines.push(Line { text, x, y, size, length, direction: direction_of(text) })
  }

  lines
}

fn in_pixels(tenths: Int) -> F64 { F64(tenths) / F64(pixel) }

// A line reads as its first letter does. Unicode sets these ranges aside for right-to-left scripts.
fn direction_of(text: Str) -> Direction {
  first = text.chars.first_where(unicode.is_letter) else return :ltr
  match Int(first) {
    0x590..=0x8FF | 0xFB1D..=0xFDFF | 0xFE70..=0xFEFF => :rtl
    0x10800..=0x10FFF | 0x1E800..=0x1EFFF => :rtl
    else => :ltr
  }
}

// A viewer draws a run of spaces as one, and an emoji of several characters as one.
fn width_in_ems(text: Str) -> F64 {
  drawn = text.words().list().join(" ")
  var width = 0.0
  for letter in unicode.graphemes(drawn) {
    width += match letter[0] {
      ' ' | 'i' | 'j' | 'l' | 'f' | 't' | 'I' | '.' | ',' | '\'' | '!' => 0.3
      'm' | 'w' => 0.74
      'M' | 'W' => 0.9
      'A'..='Z' => 0.68
      else => 0.5 * F64(unicode.display_width(letter))
    }
  }

  width
}

test "every line fits in the box" (message: Text, width: u16, height: u16) {
  box = Box { left: 0, top: 0, right: 1 + Int(width), bottom: 1 + Int(height) }
  for line in lay_out(message, box) {
    expect line.length <= F64(box.right) / 10.0
    expect line.y - 0.9 * line.size >= 0.0 and line.y + 0.3 * line.size <= F64(box.bottom) / 10.0
  }
}

test "a blank message has no lines" {
  expect lay_out(each("", " \n "), Box { left: 0, top: 0, right: 90, bottom: 90 }).is_empty()
}

test "an emoji or a run of spaces takes the room that a viewer gives it" {
  family = "👨\u{200D}👩\u{200D}👧\u{200D}👦"
  expect width_in_ems(each(family, "❤\u{FE0F}", "👋🏽")) == width_in_ems("🍂")
  expect width_in_ems("Love,      Ann") == width_in_ems("Love, Ann")
}
