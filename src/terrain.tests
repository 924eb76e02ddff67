// Returns the perches, as floors in pixels, of the column whose middle is at x = 10.5.
fn floors(scenery: Str) -> List<(Int, Surface)> {
  greeting = `"greeting": {"text": "", "x": 90, "y": 0, "width": 9, "height": 9}`
  described = "\{{greeting}, \"mix\": \{\}, \"height\": 200, \"ground\": 20, {scenery}\}"
  perches(card.parse(described))[1].map(perch => (perch.floor / pixel, perch.surface))
}

test "each level top is a perch, from the top down" {
  expect floors(
    `"ledges": [[[0, 90], [30, 90], [30, 99]]], "branches": [[[0, 40], [21, 50], [0, 60]]]`
  ) == [(45, :branch), (90, :ledge), (180, :ground)]
}

test "one outline can have a perch under another" {
  expect floors(`"ledges": [[[0, 10], [30, 10], [30, 20], [5, 20], [5, 50], [30, 50], [0, 60]]]`)
    == [(10, :ledge), (50, :ledge), (180, :ground)]
}

test "a top that's inside another shape isn't a perch" {
  expect floors(`"ledges": [[[0, 50], [30, 50], [0, 99]], [[0, 60], [30, 60], [0, 70]]]`)
    == [(50, :ledge), (180, :ground)]
}

test "a top that's steep, out of the picture, under the ground or of no thickness isn't a perch" {
  outline = each(
    "[[0, 50], [30, 80], [0, 80]]",
    "[[0, -5], [30, -5], [0, 30]]",
    "[[0, 185], [30, 185], [0, 199]]",
    "[[0, 50], [30, 60], [15, 55]]",
  )

  expect floors("\"ledges\": [{outline}]") == [(180, :ground)]
}

test "the seam between two shapes that share a sloping edge isn't a perch" {
  y = each(60..90)
  upper = "[[-10, {y}], [290, 170], [290, 40], [-10, 40]]"
  lower = "[[290, 170], [-10, {y}], [-10, 175], [290, 175]]"
  expect floors("\"ledges\": [{upper}, {lower}]") == [(40, :ledge), (180, :ground)]
}

test "a top may slope by 4 in 5, either way, and no more" {
  expect floors(`"ledges": [[[0, 50], [50, 90], [0, 90]]]`)[0] == (58, :ledge)
  expect floors(`"ledges": [[[0, 90], [50, 50], [50, 90]]]`)[0] == (81, :ledge)
  expect floors(`"ledges": [[[0, 50], [50, 90.1], [0, 99]]]`) == [(180, :ground)]
  expect floors(`"ledges": [[[0, 90.1], [50, 50], [50, 99]]]`) == [(180, :ground)]
}

type Corner = Int where 0 <= it <= 20
type Triangle = [(Corner, Corner); 3]

fn as_json(triangles: [Triangle]) -> Text {
  shapes = triangles.map(corners => corners.map(((x, y)) => "[{4 * x - 30}, {2 * y + 20}]"))
  "[{shapes.map(corners => "[{corners.join(", ")}]").join(", ")}]"
}

test "branches make no difference to where ledges catch" (
  ledges: [Triangle; 3],
  branches: [Triangle; 3],
) {
  alone = "\"ledges\": {as_json(ledges)}"
  together = floors("{alone}, \"branches\": {as_json(branches)}")
  expect together.filter(((_, surface)) => surface is not :branch) == floors(alone)
}

// The greeting's box is from (45, 40) to (75, 60), and the ground is at y = 110.
fn catches(left: F64, right: F64, top: F64, bottom: F64) -> Bool {
  ledge = "[[{left}, {top}], [{right}, {top}], [{right}, {bottom}], [{left}, {bottom}]]"
  scene = card.parse("""
    \{"width": 120, "height": 120, "ground": 10, "mix": \{\}, "ledges": [{ledge}],
     "greeting": \{"text": "", "x": 45, "y": 40, "width": 30, "height": 20\}\}
    """)
  can_catch(scene, scene.ledges[0])
}

test "a ledge can catch right up to the card's top, the ground and the greeting's box" {
  expect catches(0.0, 30.0, 1.2, 9.0) and not catches(0.0, 30.0, 1.1, 9.0)
  expect catches(0.0, 30.0, 109.9, 115.0) and not catches(0.0, 30.0, 110.0, 115.0)
  expect catches(50.0, 70.0, 37.1, 40.0) and not catches(50.0, 70.0, 37.2, 40.0)
  expect catches(50.0, 70.0, 65.5, 70.0) and not catches(50.0, 70.0, 65.4, 70.0)

  // Beside the box, a flake can lie at the far side of its column, whose middle is at 38.5 or 45.5.
  expect catches(38.0, 45.0, 50.0, 55.0) and not catches(39.0, 46.0, 60.0, 65.0)
}

test "a level top that's 7 pixels wide can catch, wherever it is across the card" {
  left = F64(each(0..=1130)) / 10.0
  expect catches(left, left + 7.0, 90.0, 90.1)
}
