// These tests run the real main on a simulated machine.
import server/scenarios { CommandResult, read_file, run_command }

// Returns a card's JSON. Each of `fields` is one field or several, such as the constants below.
fn card_of(fields: [Str]) -> Text { "\{{fields.join(", ")}\}" }

const holidays =
  `"greeting": {"text": "Happy holidays", "x": 250, "y": 150, "width": 300, "height": 100}`

const snow = `"mix": {"flakes": 1000}`
const empty_mix = `"mix": {}`

// Thirty pieces fall on a tiny card, and `joy` is the greeting that most tests give it.
const tiny = `"width": 240, "height": 140, "seconds": 2`
const thirty_pieces = `"mix": {"seeds": 5, "leaves": 5, "flakes": 20}`
const joy = `"greeting": {"text": "Joy", "x": 70, "y": 40, "width": 100, "height": 40}`

// This greeting leaves no way past, so every piece is held back.
const blocked = `"greeting": {"text": "", "x": 0, "y": 0, "width": 800, "height": 536}`

// Nine pieces fall on a small card, which has one ledge.
const small_fall = """
  "width": 300, "height": 200, "seconds": 3, "mix": \{"seeds": 2, "leaves": 3, "flakes": 4\},
  "greeting": \{"text": "Tom & <Ann>", "x": 100, "y": 60, "width": 100, "height": 40\}
  """

const small_ledge = "[[10, 120], [80, 120], [80, 130], [10, 130]]"
const small = "{small_fall}, \"ledges\": [{small_ledge}]"
const small_card = card_of([small])

fn with_tool(scene: fn()) {
  scenarios.run(main, autostart: false, files: [("card", small_card), ("bad", "\{\}")], scene)
}

// Returns each value that an attribute has in the image.
fn values_of(attribute: Str, image: Str) -> List<Text> {
  image.split_text(" {attribute}=\"").list()[1..].map(rest => "{rest.cut('"').0}")
}

// Reading the card, and writing the picture.

test "a file, standard input and --out all give the same card" with scenarios {
  with_tool(() => {
    image = run_command("card").stdout
    expect run_command("-", input: small_card).stdout == image
    expect run_command("card -o out.svg").stdout == ""
    expect read_file("out.svg") == image
  })
}

test "--seed replaces the card's seed" with scenarios {
  with_tool(() => {
    image = run_command("card").stdout
    expect image.count("<use ") == 9
    expect run_command("card --seed 1").stdout == image
    expect run_command("card --seed 2").stdout != image
  })
}

test "output that can't be saved exits with 3" with scenarios {
  stderr = "seedfall: couldn't write the output: \"nowhere/out.svg\": no such file or folder\n"
  with_tool(() => {
    expect run_command("card -o nowhere/out.svg") == CommandResult { exit_code: 3, stderr }
  })
}

// Refusals.

fn refusal(message: Str) -> CommandResult {
  CommandResult { exit_code: 2, stderr: "seedfall: {message}\n" }
}

test "bad input exits with 2, and writes nothing" with scenarios {
  with_tool(() => {
    expect run_command("x") == refusal(`"x": no such file or folder`)
    expect run_command("bad -o out.svg") == refusal(`bad: "greeting": is needed`)
    expect read_file("out.svg") is none
    expect run_command("card -o card")
      == refusal("the output would overwrite the card's description")
    expect read_file("card") == small_card
  })
}

test "a mistake in the card is named, and exits with 2" with scenarios {
  (field, message) = each(
    (
      `"branches": [[[0, 250], [400, 250], [400, 260]], [[0, 249], [400, 249], [400, 260]]]`,
      "branches[1] overlaps the greeting's box",
    ),
    (`"ledgs": []`, "line 1: ledgs isn't allowed here. Did you mean ledges?"),
  )

  with_tool(() => {
    expect run_command("-", input: card_of([holidays, empty_mix, field])) == refusal("-: {message}")
  })
}

test "a card that's too large is refused, with the most pieces that it could have" with scenarios {
  (size, mix, message) = each(
    (
      `"height": 10000`,
      `"seeds": 1, "leaves": 1000, "flakes": 1000`,
      "the mix has 2001 pieces, but a card 10000 pixels high can have at most 2000",
    ),
    (
      `"width": 800`,
      `"flakes": 35715`,
      "the mix has 35715 pieces, but a card 560 pixels high can have at most 35714",
    ),
    (
      `"width": 10000, "height": 9999`,
      `"seeds": 100000, "leaves": 100000, "flakes": 100000`,
      "the mix has 300000 pieces, but a card 9999 pixels high can have at most 2000",
    ),
  )

  source = card_of([size, holidays, "\"mix\": \{{mix}\}"])
  with_tool(() => {
    for options in ["", " --counts", " -o out.svg", " -o card"] {
      expect run_command("-{options}", input: source) == refusal("-: {message}")
    }

    expect read_file("out.svg") is none and read_file("card") == small_card
  })
}

test "an around that's out of range exits with 2" with scenarios {
  (command, around) = each(("-", 1001), ("- --counts", -1))
  source = card_of([tiny, joy, thirty_pieces, "\"wind\": \{\"around\": {around}\}"])
  with_tool(() => {
    expect run_command(command, input: source) == refusal(`-: "wind.around": must be 0 to 1000`)
  })
}

test "a loop that's out of range or isn't whole exits with 2" with scenarios {
  (command, seconds, message) = each(
    ("-", "1", "must be 2 to 7200"),
    ("- --counts", "7201", "must be 2 to 7200"),
    ("-", "12.5", "must be a whole number"),
  )

  source = card_of([tiny, joy, thirty_pieces, "\"loop\": {seconds}"])
  with_tool(() => {
    expect run_command(command, input: source) == refusal("-: \"loop\": {message}")
  })
}

// The scenery and the lettering.

test "the card has its scenery and its escaped greeting" with scenarios {
  with_tool(() => {
    image = run_command("card").stdout
    expect image.starts_with(`<svg xmlns="http://www.w3.org/2000/svg" width="300" height="200"`)
    expect image.contains("100,1200 800,1200 800,1300 100,1300")
    expect image.contains(">Tom &amp; &lt;Ann&gt;</text>")
  })
}

test "the largest lettering has a font size that Chromium will draw" with scenarios {
  poster = card_of([
    `"width": 10000, "height": 10000, "ground": 0`,
    `"greeting": {"text": "I", "x": 0, "y": 0, "width": 10000, "height": 10000}`,
    empty_mix,
  ])

  with_tool(() => {
    image = run_command("-", input: poster).stdout
    (_, some(rest)) = image.cut_text(`font-size="`) else panic("there's no lettering")
    expect rest.cut('"').0.to_float() is some(size) and size <= 10_000.0
  })
}

test "each line of the greeting reads in its own direction" with scenarios {
  greeting = """
    "greeting": \{"text": "שנה טובה!\\nשלום Anna ומשפחה\\nHappy new year!",
                 "x": 150, "y": 120, "width": 500, "height": 240\}
    """
  source = card_of([`"theme": "night"`, greeting, empty_mix])
  with_tool(() => {
    expect run_command("- -o rtl.svg", input: source) == CommandResult {}
    image = read_file("rtl.svg") else panic("nothing was saved")
    expect values_of("direction", image) == ["rtl", "rtl", "ltr"]
  })
}

// The counts. Those that are written out pin the fall itself, which a change could easily disturb.

// What --counts prints for thirty pieces round `joy`, in a film that lasts this many whole seconds.
fn joy_counts(seconds: Int) -> Text {
  var counts = """
      second released  falling  resting     gone
           0        1        1        0        0
           1       16       16        0        0
           2       30       25        0        5
           3       30        3        8       19
           4       30        1       10       19

    """
  for second in 5..=seconds {
    counts.add("{"{second}".pad_start(8)}       30        0       11       19\n")
  }

  "{counts}30 released, 0 held back, 74 rejected\n"
}

// The rows of a film with no pieces and no loop.
const empty_rows = """
    second released  falling  resting     gone
         0        0        0        0        0
         1        0        0        0        0
         2        0        0        0        0
         3        0        0        0        0
         4        0        0        0        0
  """

test "--counts accounts for every piece at each second" with scenarios {
  with_tool(() => {
    lines = run_command("card --counts").stdout.lines().map(line => "{line}")
    expect lines[0] == "  second released  falling  resting     gone"
    rows = lines[1..lines.size - 1].map(
      line => line.words().map(word => word.to_int() else panic("{line}"))
    )
    for second, row in rows {
      expect row[0] == second and row[1] == row[2] + row[3] + row[4]
    }

    expect rows[2][2] > 0 and rows[rows.size - 1][1..3] == [9, 0]
    expect lines[lines.size - 1].starts_with("9 released, 0 held back, ")
  })
}

test "a card with no parting air and no loop gives exactly these counts" with scenarios {
  source = card_of([tiny, joy, thirty_pieces, `"wind": {"around": 0}`])
  with_tool(() => {
    expect run_command("- --counts", input: source) == CommandResult { stdout: joy_counts(8) }
  })
}

test "around has no effect if the box is under 30 pixels from both sides" with scenarios {
  counts = """
      second released  falling  resting     gone
           0        1        1        0        0
           1       16       15        0        1
           2       30       22        0        8
           3       30        5        3       22
           4       30        3        5       22
           5       30        0        8       22
           6       30        0        8       22
           7       30        0        8       22
           8       30        0        8       22
    30 released, 0 held back, 201 rejected
    """
  wide_joy = `"greeting": {"text": "Joy", "x": 29, "y": 40, "width": 182, "height": 40}`
  [off, usual, strongest] = [0, 150, 1000].map(around => {
    card_of([tiny, wide_joy, thirty_pieces, "\"wind\": \{\"around\": {around}\}"])
  }) else panic("there are three cards")

  with_tool(() => {
    expect run_command("- --counts", input: usual) == CommandResult { stdout: "{counts}\n" }
    expect run_command("-", input: strongest) == run_command("-", input: off)
  })
}

test "an outline that's both a ledge and a branch holds a ledge's pile" with scenarios {
  shelf = "[[[20, 120], [200, 120], [200, 130], [20, 130]]]"
  source = card_of([
    `"width": 300, "height": 240, "ground": 10, "mix": {"flakes": 1500}`,
    `"greeting": {"text": "Joy", "x": 230, "y": 20, "width": 60, "height": 30}`,
    "\"ledges\": {shelf}, \"branches\": {shelf}",
  ])

  counts = """
      second released  falling  resting     gone
           0        8        8        0        0
           1       82       79        3        0
           2      157      140        7       10
           3      233      138       25       70
           4      308      148       57      103
           5      383      177       97      109
           6      458      193      155      110
           7      532      186      224      122
           8      607      201      279      127
           9      682      217      335      130
          10      757      217      408      132
          11      832      186      508      138
          12      907      190      562      155
          13      983      209      612      162
          14     1057      226      663      168
          15     1133      242      704      187
          16     1208      192      719      297
          17     1283      129      787      367
          18     1358      133      851      374
          19     1431      155      893      383
          20     1498      140      921      437
          21     1498      102      942      454
          22     1498       46      994      458
          23     1498       14     1026      458
          24     1498        8     1032      458
          25     1498        5     1035      458
          26     1498        2     1038      458
          27     1498        1     1039      458
          28     1498        0     1040      458
          29     1498        0     1040      458
          30     1498        0     1040      458
          31     1498        0     1040      458
    1498 released, 2 held back, 6903 rejected
    """
  with_tool(() => {
    expect run_command("- --counts", input: source)
      == CommandResult { stdout: "{counts}\n", stderr: held_back(2) }
  })
}

// The loop.

test "--counts has a row for each second of the loop" with scenarios {
  seconds = each(6, 12, 7200)
  source = card_of([tiny, joy, thirty_pieces, "\"loop\": {seconds}"])
  with_tool(() => {
    expect run_command("- --counts", input: source) == CommandResult { stdout: joy_counts(seconds) }
  })
}

test "an empty mix fills the shortest loop" with scenarios {
  empty = card_of([tiny, joy, empty_mix, `"loop": 2`])
  counts = """
      second released  falling  resting     gone
           0        0        0        0        0
           1        0        0        0        0
           2        0        0        0        0
    0 released, 0 held back, 0 rejected
    """
  with_tool(() => {
    expect run_command("- --counts", input: empty) == CommandResult { stdout: "{counts}\n" }
    expect run_command("-", input: empty).stdout.contains(`keyTimes="0;.5000;1" dur="2s"`)
  })
}

test "in the longest loop, everything repeats together and fades from 7,199" with scenarios {
  with_tool(() => {
    source = card_of([tiny, joy, thirty_pieces, `"loop": 7200`])
    expect run_command("- --seed 3 -o long.svg", input: source) == CommandResult {}
    image = read_file("long.svg") else panic("nothing was saved")
    expect image.count(`dur="7200s" repeatCount="indefinite"`) == image.count("<animate")
    expect image.contains(`values="1;1;0" keyTimes="0;.9998611;1"`)
  })
}

test "a short loop ends a fall in time among ledges, a branch and parting air" with scenarios {
  shelf = "[[110, 100], [210, 100], [210, 104], [110, 104]]"
  source = card_of([
    `"width": 320, "height": 240, "ground": 10, "seconds": 8, "loop": 11, "seed": 7`,
    `"greeting": {"text": "Joy", "x": 120, "y": 110, "width": 80, "height": 40}`,
    "\"ledges\": [{shelf}, [[240, 200], [270, 160], [300, 200]]]",
    `"branches": [[[0, 40], [90, 40], [90, 44], [0, 44]]]`,
    `"mix": {"seeds": 20, "leaves": 80, "flakes": 300}, "wind": {"breeze": -10, "around": 100}`,
  ])

  counts = """
      second released  falling  resting     gone
           0        4        4        0        0
           1       54       49        1        4
           2      105       91        8        6
           3      155      119       28        8
           4      206      139       55       12
           5      255      101      113       41
           6      306       80      162       64
           7      355       93      176       86
           8      400       98      203       99
           9      400       67      228      105
          10      400        0      259      141
          11      400        0      259      141
    400 released, 0 held back, 325 rejected
    """
  with_tool(() => {
    expect run_command("- --counts", input: source)
      == CommandResult { stdout: "{counts}\n", stderr: "{bare(1)}{too_short(14)}" }
  })
}

// The warnings, in the order that they're given: bare ledges, a short loop and pieces held back.

fn bare(index: Int) -> Text {
  top =
    "a solid top that's at least 7 pixels wide and no steeper than 4 in 5 (just under 39 degrees)"
  place = "inside the card, above the ground and clear of the greeting's box"
  "seedfall: ledges[{index}] has nowhere for a piece to rest: it needs {top}, {place}\n"
}

fn too_short(needed: Int) -> Text {
  "seedfall: the loop is too short, and changes the fall: with this seed it needs to be {needed}\n"
}

fn held_back(count: Int, is_loop_short: Bool = false) -> Text {
  timely = if is_loop_short { " that ends in time for the loop" } else { "" }
  "seedfall: held back {count} of the mix, for want of a clear path{timely}\n"
}

test "a roof that's too steep to catch anything gets a warning" with scenarios {
  (peak, stderr) = each((320, bare(1)), (342, ""))
  shelf = "[[560, 400], [760, 400], [760, 420], [560, 420]]"
  roof = "[[40, 420], [140, {peak}], [240, 420]]"
  source = card_of([holidays, snow, "\"ledges\": [{shelf}, {roof}]"])
  with_tool(() => {
    expect run_command("- -o roof.svg", input: source) == CommandResult { stderr }
  })
}

test "a shelf whose top is a fine zigzag gets a warning" with scenarios {
  top = List.filled_by(201, i => "[{40 + i}, {400 + i % 2}]").join(", ")
  source = card_of([holidays, snow, "\"ledges\": [[{top}, [240, 420], [40, 420]]]"])
  with_tool(() => {
    expect run_command("- -o zigzag.svg", input: source) == CommandResult { stderr: bare(0) }
  })
}

test "a ledge right under the greeting's box gets a warning, even with an empty mix"
    with scenarios {
  ledges = `"ledges": [[[300, 250], [500, 250], [500, 260], [300, 260]]]`
  source = card_of([holidays, empty_mix, ledges])
  with_tool(() => {
    expect run_command("- --counts", input: source) == CommandResult {
      stdout: "{empty_rows}\n0 released, 0 held back, 0 rejected\n",
      stderr: bare(0),
    }
  })
}

test "a loop that spoils the fall gives a warning, though nothing is held back" with scenarios {
  source = card_of([holidays, snow, `"seconds": 3, "loop": 10`])
  counts = """
      second released  falling  resting     gone
           0       33       33        0        0
           1      367      362        1        4
           2      700      597       11       92
           3     1000      457       21      522
           4     1000       54       21      925
           5     1000        1       21      978
           6     1000        0       21      979
           7     1000        0       21      979
           8     1000        0       21      979
           9     1000        0       21      979
          10     1000        0       21      979
    1000 released, 0 held back, 3696 rejected
    """
  with_tool(() => {
    expect run_command("- --counts", input: source)
      == CommandResult { stdout: "{counts}\n", stderr: too_short(20) }
  })
}

test "a short loop's warning gives the shortest that fits, for the seed in use" with scenarios {
  // With seed 3, the last piece is down at exactly 19 seconds.
  (seed, seconds, stderr) = each((2, 10, too_short(19)), (3, 19, too_short(20)), (3, 20, ""))
  source = card_of([holidays, snow, "\"seconds\": 3, \"loop\": {seconds}"])
  with_tool(() => {
    expect run_command("- --seed {seed} -o out.svg", input: source) == CommandResult { stderr }
  })
}

type Brief = Int where 2 <= it <= 12

test "a loop either leaves every path alone and isn't mentioned, or gets a warning" (
  seed: Int,
  seconds: Brief,
) with scenarios {
  source = card_of([small, "\"loop\": {seconds}"])
  with_tool(() => {
    free = run_command("card --seed={seed}")
    looped = run_command("- --seed={seed}", input: source)
    expect (free.exit_code, looped.exit_code) == (0, 0)

    // With no loop, the film goes on for four seconds after the fall. A loop needs one.
    length = values_of("dur", free.stdout)[0].trim_suffix("s").to_float() else panic("a number")
    needed = (length - 3.0).ceil().to_int() else panic("the length is finite")
    if seconds < needed {
      expect looped.stderr.starts_with(too_short(needed))
    } else {
      expect values_of("values", looped.stdout) == values_of("values", free.stdout)
      expect looped.stderr == free.stderr
    }
  })
}

test "the user is told of pieces that were held back" with scenarios {
  source = card_of([blocked, `"mix": {"leaves": 2}`])
  with_tool(() => {
    expect run_command("- -o out.svg", input: source) == CommandResult { stderr: held_back(2) }
  })
}

test "a piece that's held back isn't counted as released" with scenarios {
  source = card_of([blocked, `"mix": {"seeds": 1, "leaves": 2}`])
  with_tool(() => {
    expect run_command("- --counts", input: source) == CommandResult {
      stdout: "{empty_rows}\n0 released, 3 held back, 600 rejected\n",
      stderr: held_back(3),
    }
  })
}

test "the warning of held back pieces names the loop only if that's too short" with scenarios {
  roomy = card_of([blocked, `"mix": {"leaves": 2}, "loop": 60`])
  with_tool(() => {
    expect run_command("- -o out.svg", input: roomy) == CommandResult { stderr: held_back(2) }

    short = run_command("-", input: card_of([small, `"loop": 2`]))
    missing = 9 - short.stdout.count("<use ")
    expect short.exit_code == 0 and short.stdout.contains(`dur="2s"`)
    expect short.stderr == too_short(7) + held_back(missing, is_loop_short: true)
  })
}

test "a short loop and the pieces that it holds back each get a warning" with scenarios {
  source = card_of([holidays, snow, `"wind": {"breeze": 0, "gusts": 0}, "loop": 10`])
  with_tool(() => {
    expect run_command("- -o still.svg", input: source)
      == CommandResult { stderr: too_short(36) + held_back(735, is_loop_short: true) }
  })
}

test "every warning that applies is given" with scenarios {
  steep = "[[210, 120], [240, 90], [270, 120]]"
  source = card_of([small_fall, "\"ledges\": [{small_ledge}, {steep}, {steep}], \"loop\": 2"])
  with_tool(() => {
    run = run_command(each("-", "- --counts"), input: source)
    expect run.exit_code == 0 and run.stderr.lines().size == 4
    expect run.stderr.starts_with("{bare(1)}{bare(2)}{too_short(7)}seedfall: held back ")
  })
}
