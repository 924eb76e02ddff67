const hello = `"greeting": {"text": "Hello", "x": 100, "y": 50, "width": 200, "height": 80}`

fn card_with(fields: Str) -> Card { parse("\{{hello}, \"mix\": \{\}, {fields}\}") }

fn complaint(fields: Str) -> Text {
  _ = card_with(fields) catch e { return e.message }
  "accepted"
}

test "a card is read in tenths of a pixel, with defaults" {
  card = card_with(`"ledges": [[[0, 300], [40.26, 300], [40, 310]]]`)
  expect (card.width, card.height, card.ground) == (8000, 5600, 5360)
  expect card.greeting == Box { left: 1000, top: 500, right: 3000, bottom: 1300 }
  expect card.ledges[0][1] == Point { x: 403, y: 3000 }
}

test "scenery may touch the greeting's box but not overlap it" {
  expect complaint(`"ledges": [[[0, 130], [400, 130], [400, 140]]]`) == "accepted"
  expect complaint(`"ledges": [[[0, 129], [400, 129], [400, 140]]]`)
    == "ledges[0] overlaps the greeting's box"
  expect complaint(`"branches": [[[0, 0], [9, 0], [9, 9]], [[0, 90], [400, 90], [0, 95]]]`)
    == "branches[1] overlaps the greeting's box"
  expect complaint(`"ground": 430`) == "accepted"
  expect complaint(`"ground": 431`) == "the ground overlaps the greeting's box"
}

test "the greeting's box has to be inside the card" {
  expect complaint(`"width": 300`) == "accepted"
  expect complaint(`"width": 299`) == "the greeting's box isn't inside the card"
}

test "a mix's pieces, times the card's height, may come to 20,000,000 and no more" {
  (height, most) = each((200, 100_000), (560, 35_714), (9999, 2000), (10_000, 2000))
  extra = each(0, 1)
  mix = "\"seeds\": {extra}, \"leaves\": 1000, \"flakes\": {most - 1000}"
  _ = parse("\{{hello}, \"height\": {height}, \"mix\": \{{mix}\}\}") catch e {
    expect extra == 1 and e.message.ends_with("can have at most {most}")
    return
  }

  expect extra == 0
}

test "a mistake is named" {
  expect complaint(`"ledgs": []`).contains("ledgs")
  expect complaint(`"seconds": 0`).contains("seconds")
  expect complaint(`"theme": "noon"`).contains("theme")
  expect complaint(`"ledges": [[[0, 0], [1, 1]]]`).contains("needs at least three corners")
  expect complaint(`"ledges": [[[0, 0], [1, 1], [1e30, 0]]]`).contains("-100000 to 100000")
  expect complaint(`"ledges": [[[0, 0], [1, 1], ["NaN", 0]]]`).contains("ledges[0]")
}

test "around is 0 to 1,000, and any other is refused as a bad gusts is" {
  expect card_with(`"wind": {}`).weather.around == 0
  expect card_with(`"wind": {"around": 1000}`).weather.around == 1000
  for bad in ["-1", "1001", "1.5", `"150"`, "true", "[]"] {
    message = complaint("\"wind\": \{\"around\": {bad}\}")
    expect message.contains("wind.around")
    expect message == complaint("\"wind\": \{\"gusts\": {bad}\}").replace("gusts", "around")
  }
}

test "loop is 2 to 7,200 or left out, and any other is refused as a bad seconds is" {
  expect card_with(`"seconds": 5`).loop_seconds is none
  expect card_with(`"loop": 2`).loop_seconds == 2
  expect card_with(`"loop": 7200`).loop_seconds == 7200
  for bad in [-1, 0, 1, 7201] {
    expect complaint("\"loop\": {bad}") == `"loop": must be 2 to 7200`
  }

  for bad in ["12.5", "12.0", "1e1", `"12"`, "null", "true", "[]"] {
    message = complaint("\"loop\": {bad}")
    expect message.contains("loop")
    expect message == complaint("\"seconds\": {bad}").replace("seconds", "loop")
  }
}

test "a message can have lines, but nothing that XML can't hold" {
  expect is_printable("Frohe\nWeihnachten ❄")
  expect not is_printable("a\u{7}") and not is_printable("\u{FFFF}")
}

test "a damaged card is read or refused, without a panic" (position: u16, byte: u8) {
  var source = concat(["\{", hello, `, "mix": {"seeds": 3}, "ledges": [[[0,0],[9,0],[9,9]]]}`])
  source[Int(position) % source.size] = byte
  _ = parse(source) catch _ { return }
}
