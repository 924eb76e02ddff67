// These tests run the real main on a simulated machine.
import server/scenarios { CommandResult, read_file, run_command }

const small_card = """
  \{"width": 300, "height": 200, "seconds": 3, "mix": \{"seeds": 2, "leaves": 3, "flakes": 4\},
   "greeting": \{"text": "Tom & <Ann>", "x": 100, "y": 60, "width": 100, "height": 40\},
   "ledges": [[[10, 120], [80, 120], [80, 130], [10, 130]]]\}
  """

fn with_tool(scene: fn()) {
  scenarios.run(main, autostart: false, files: [("card", small_card), ("bad", "\{\}")], scene)
}

fn refusal(message: Str) -> CommandResult {
  CommandResult { exit_code: 2, stderr: "seedfall: {message}\n" }
}

test "the card has its scenery and its escaped greeting" with scenarios {
  with_tool(() => {
    image = run_command("card").stdout
    expect image.starts_with(`<svg xmlns="http://www.w3.org/2000/svg" width="300" height="200"`)
    expect image.contains("100,1200 800,1200 800,1300 100,1300")
    expect image.contains(">Tom &amp; &lt;Ann&gt;</text>")
  })
}

test "the largest lettering has a font size that Chromium will draw" with scenarios {
  poster = """
    \{"width": 10000, "height": 10000, "ground": 0, "mix": \{\},
     "greeting": \{"text": "I", "x": 0, "y": 0, "width": 10000, "height": 10000\}\}
    """
  with_tool(() => {
    image = run_command("-", input: poster).stdout
    (_, some(rest)) = image.cut_text(`font-size="`) else panic("there's no lettering")
    expect rest.cut('"').0.to_float() is some(size) and size <= 10_000.0
  })
}

test "a file, standard input and --out all give the same card" with scenarios {
  with_tool(() => {
    image = run_command("card").stdout
    expect run_command("-", input: small_card).stdout == image
    expect run_command("card -o out.svg").stdout == ""
    expect read_file("out.svg") == image
  })
}

test "bad input exits with 2, and writes nothing" with scenarios {
  with_tool(() => {
    expect run_command("x") == refusal(`"x": no such file or folder`)
    expect run_command("bad -o out.svg") == refusal(`bad: "greeting": is needed`)
    expect read_file("out.svg") is none
    expect run_command("card -o card")
      == refusal("the output would overwrite the card's description")
    expect read_file("card") == small_card
  })
}

test "output that can't be saved exits with 3" with scenarios {
  stderr = "seedfall: couldn't write the output: \"nowhere/out.svg\": no such file or folder\n"
  with_tool(() => {
    expect run_command("card -o nowhere/out.svg") == CommandResult { exit_code: 3, stderr }
  })
}

test "--seed replaces the card's seed" with scenarios {
  with_tool(() => {
    image = run_command("card").stdout
    expect image.count("<use ") == 9
    expect run_command("card --seed 1").stdout == image
    expect run_command("card --seed 2").stdout != image
  })
}

test "the user is told of pieces that were held back" with scenarios {
  blocked =
    `{"greeting": {"text": "", "x": 0, "y": 0, "width": 800, "height": 536}, "mix": {"leaves": 2}}`
  with_tool(() => {
    expect run_command("- -o out.svg", input: blocked)
      == CommandResult { stderr: "seedfall: held back 2 of the mix, for want of a clear path\n" }
  })
}

test "--counts accounts for every piece at each second" with scenarios {
  with_tool(() => {
    lines = run_command("card --counts").stdout.lines().map(line => "{line}")
    expect lines[0] == "  second released  falling  resting     gone"
    rows = lines[1..lines.size - 1].map(
      line => line.words().map(word => word.to_int() else panic("{line}"))
    )
    for second, row in rows {
      expect row[0] == second and row[1] == row[2] + row[3] + row[4]
    }

    expect rows[2][2] > 0 and rows[rows.size - 1][1..3] == [9, 0]
    expect lines[lines.size - 1].starts_with("9 released, 0 held back, ")
  })
}

fn card_of(size: Str, mix: Str) -> Text {
  greeting = `{"text": "Happy holidays", "x": 250, "y": 150, "width": 300, "height": 100}`
  "\{{size} \"greeting\": {greeting}, \"mix\": \{{mix}\}\}"
}

test "a card that's too large is refused, with the most pieces that it could have" with scenarios {
  (size, mix, message) = each(
    (
      `"height": 10000,`,
      `"seeds": 1, "leaves": 1000, "flakes": 1000`,
      "the mix has 2001 pieces, but a card 10000 pixels high can have at most 2000",
    ),
    (
      "",
      `"flakes": 35715`,
      "the mix has 35715 pieces, but a card 560 pixels high can have at most 35714",
    ),
    (
      `"width": 10000, "height": 9999,`,
      `"seeds": 100000, "leaves": 100000, "flakes": 100000`,
      "the mix has 300000 pieces, but a card 9999 pixels high can have at most 2000",
    ),
  )

  with_tool(() => {
    for options in ["", " --counts", " -o out.svg", " -o card"] {
      expect run_command("-{options}", input: card_of(size, mix)) == refusal("-: {message}")
    }

    expect read_file("out.svg") is none and read_file("card") == small_card
  })
}

// The greeting leaves `gap` pixels on each side.
fn joy(gap: Int, around: Int) -> Text {
  """
    \{"width": 240, "height": 140, "seconds": 2, "mix": \{"seeds": 5, "leaves": 5, "flakes": 20\},
     "greeting": \{"text": "Joy", "x": {gap}, "y": 40, "width": {240 - 2 * gap}, "height": 40\},
     "wind": \{"around": {around}\}\}
    """
}

test "with an around of 0, the counts are those from before there was such a field" with scenarios {
  counts = """
      second released  falling  resting     gone
           0        1        1        0        0
           1       16       16        0        0
           2       30       25        0        5
           3       30        3        8       19
           4       30        1       10       19
           5       30        0       11       19
           6       30        0       11       19
           7       30        0       11       19
           8       30        0       11       19
    30 released, 0 held back, 74 rejected
    """
  with_tool(() => {
    expect run_command("- --counts", input: joy(70, 0)) == CommandResult { stdout: "{counts}\n" }
  })
}

test "around has no effect if the box is under 30 pixels from both sides" with scenarios {
  counts = """
      second released  falling  resting     gone
           0        1        1        0        0
           1       16       15        0        1
           2       30       22        0        8
           3       30        5        3       22
           4       30        3        5       22
           5       30        0        8       22
           6       30        0        8       22
           7       30        0        8       22
           8       30        0        8       22
    30 released, 0 held back, 201 rejected
    """
  with_tool(() => {
    expect run_command("- --counts", input: joy(29, 150)) == CommandResult { stdout: "{counts}\n" }
    expect run_command("-", input: joy(29, 1000)) == run_command("-", input: joy(29, 0))
  })
}

test "an around that's out of range exits with 2" with scenarios {
  (command, around) = each(("-", 1001), ("- --counts", -1))
  with_tool(() => {
    expect run_command(command, input: joy(70, around))
      == refusal(`-: "wind.around": must be 0 to 1000`)
  })
}

fn with_loop(source: Str, seconds: Str) -> Text { "\{\"loop\": {seconds}, {source[1..]}" }

test "--counts has a row for each second of the loop" with scenarios {
  seconds = each(6, 12, 7200)
  var counts = """
      second released  falling  resting     gone
           0        1        1        0        0
           1       16       16        0        0
           2       30       25        0        5
           3       30        3        8       19
           4       30        1       10       19

    """
  for second in 5..=seconds {
    counts.add("{"{second}".pad_start(8)}       30        0       11       19\n")
  }

  with_tool(() => {
    expect run_command("- --counts", input: with_loop(joy(70, 0), "{seconds}"))
      == CommandResult { stdout: "{counts}30 released, 0 held back, 74 rejected\n" }
  })
}

test "an empty mix fills the shortest loop" with scenarios {
  empty = """
    \{"width": 240, "height": 140, "seconds": 2, "mix": \{\}, "loop": 2,
     "greeting": \{"text": "Joy", "x": 70, "y": 40, "width": 100, "height": 40\}\}
    """
  counts = """
      second released  falling  resting     gone
           0        0        0        0        0
           1        0        0        0        0
           2        0        0        0        0
    0 released, 0 held back, 0 rejected
    """
  with_tool(() => {
    expect run_command("- --counts", input: empty) == CommandResult { stdout: "{counts}\n" }
    expect run_command("-", input: empty).stdout.contains(`keyTimes="0;.5000;1" dur="2s"`)
  })
}

test "in the longest loop, everything repeats together and fades from 7,199" with scenarios {
  with_tool(() => {
    source = with_loop(joy(70, 0), "7200")
    expect run_command("- --seed 3 -o long.svg", input: source) == CommandResult {}
    image = read_file("long.svg") else panic("nothing was saved")
    expect image.count(`dur="7200s" repeatCount="indefinite"`) == image.count("<animate")
    expect image.contains(`values="1;1;0" keyTimes="0;.9998611;1"`)
  })
}

test "a bad loop exits with 2" with scenarios {
  (command, seconds, message) = each(
    ("-", "1", "must be 2 to 7200"),
    ("- --counts", "7201", "must be 2 to 7200"),
    ("-", "12.5", "must be a whole number"),
  )

  with_tool(() => {
    expect run_command(command, input: with_loop(joy(70, 0), seconds))
      == refusal("-: \"loop\": {message}")
  })
}

test "the warning names the loop only if that was too short for the fall" with scenarios {
  blocked =
    `{"greeting": {"text": "", "x": 0, "y": 0, "width": 800, "height": 536}, "mix": {"leaves": 2}}`
  with_tool(() => {
    expect run_command("- -o out.svg", input: with_loop(blocked, "60"))
      == CommandResult { stderr: "seedfall: held back 2 of the mix, for want of a clear path\n" }

    short = run_command("-", input: with_loop(small_card, "2"))
    held_back = 9 - short.stdout.count("<use ")
    reason = "for want of a clear path that ends in time for the loop"
    expect short.exit_code == 0 and short.stdout.contains(`dur="2s"`)
    expect short.stderr == "{too_short(7)}seedfall: held back {held_back} of the mix, {reason}\n"
  })
}

fn lettered(text: Str, box: Str) -> Text {
  "\{\"theme\": \"night\", \"mix\": \{\}, \"greeting\": \{\"text\": \"{text}\", {box}\}\}"
}

// Returns each value that an attribute has in the image.
fn values_of(attribute: Str, image: Str) -> List<Text> {
  image.split_text(" {attribute}=\"").list()[1..].map(rest => "{rest.cut('"').0}")
}

test "each line of the greeting reads in its own direction" with scenarios {
  source = lettered(
    `שנה טובה!\nשלום Anna ומשפחה\nHappy new year!`,
    `"x": 150, "y": 120, "width": 500, "height": 240`,
  )

  with_tool(() => {
    expect run_command("- -o rtl.svg", input: source) == CommandResult {}
    image = read_file("rtl.svg") else panic("nothing was saved")
    expect values_of("direction", image) == ["rtl", "rtl", "ltr"]
  })
}

fn too_short(needed: Int) -> Text {
  "seedfall: the loop is too short, and changes the fall: with this seed it needs to be {needed}\n"
}

fn brief_snow() -> Text { card_of(`"seconds": 3,`, `"flakes": 1000`) }

test "a loop that spoils the fall gives a warning, though nothing is held back" with scenarios {
  counts = """
      second released  falling  resting     gone
           0       33       33        0        0
           1      367      362        1        4
           2      700      597       11       92
           3     1000      457       21      522
           4     1000       54       21      925
           5     1000        1       21      978
           6     1000        0       21      979
           7     1000        0       21      979
           8     1000        0       21      979
           9     1000        0       21      979
          10     1000        0       21      979
    1000 released, 0 held back, 3696 rejected
    """
  with_tool(() => {
    expect run_command("- --counts", input: with_loop(brief_snow(), "10"))
      == CommandResult { stdout: "{counts}\n", stderr: too_short(20) }
  })
}

test "the warning gives the shortest loop for the seed in use" with scenarios {
  // With seed 3, the last piece is down at exactly 19 seconds.
  (seed, seconds, stderr) = each((2, 10, too_short(19)), (3, 19, too_short(20)), (3, 20, ""))
  with_tool(() => {
    expect run_command("- --seed {seed} -o out.svg", input: with_loop(brief_snow(), "{seconds}"))
      == CommandResult { stderr }
  })
}

test "a short loop and the pieces that it holds back each get a warning" with scenarios {
  source = card_of(`"wind": {"breeze": 0, "gusts": 0}, "loop": 10,`, `"flakes": 1000`)
  held_back = "held back 735 of the mix, for want of a clear path that ends in time for the loop"
  with_tool(() => {
    expect run_command("- -o still.svg", input: source)
      == CommandResult { stderr: "{too_short(36)}seedfall: {held_back}\n" }
  })
}

type Brief = Int where 2 <= it <= 12

test "a loop either leaves every path alone and isn't mentioned, or gets a warning" (
  seed: Int,
  seconds: Brief,
) with scenarios {
  with_tool(() => {
    free = run_command("card --seed={seed}")
    looped = run_command("- --seed={seed}", input: with_loop(small_card, "{seconds}"))
    expect (free.exit_code, looped.exit_code) == (0, 0)

    // With no loop, the film goes on for four seconds after the fall. A loop needs one.
    length = values_of("dur", free.stdout)[0].trim_suffix("s").to_float() else panic("a number")
    needed = (length - 3.0).ceil().to_int() else panic("the length is finite")
    if seconds < needed {
      expect looped.stderr.starts_with(too_short(needed))
    } else {
      expect values_of("values", looped.stdout) == values_of("values", free.stdout)
      expect looped.stderr == free.stderr
    }
  })
}

fn bare(index: Int) -> Text {
  top =
    "a solid top that's at least 7 pixels wide and no steeper than 4 in 5 (just under 39 degrees)"
  place = "inside the card, above the ground and clear of the greeting's box"
  "seedfall: ledges[{index}] has nowhere for a piece to rest: it needs {top}, {place}\n"
}

fn snow_on(ledges: Str) -> Text { card_of("\"ledges\": [{ledges}],", `"flakes": 1000`) }

test "a roof that's too steep to catch anything gets a warning" with scenarios {
  (peak, stderr) = each((320, bare(1)), (342, ""))
  shelf = "[[560, 400], [760, 400], [760, 420], [560, 420]]"
  source = snow_on("{shelf}, [[40, 420], [140, {peak}], [240, 420]]")
  with_tool(() => {
    expect run_command("- -o roof.svg", input: source) == CommandResult { stderr }
  })
}

test "so does a shelf whose top is a fine zigzag" with scenarios {
  top = List.filled_by(201, i => "[{40 + i}, {400 + i % 2}]").join(", ")
  with_tool(() => {
    expect run_command("- -o zigzag.svg", input: snow_on("[{top}, [240, 420], [40, 420]]"))
      == CommandResult { stderr: bare(0) }
  })
}

test "every warning that applies is given" with scenarios {
  steep = "[[210, 120], [240, 90], [270, 120]]"
  source = with_loop(small_card.replace("[10, 130]]", "[10, 130]], {steep}, {steep}"), "2")
  with_tool(() => {
    run = run_command(each("-", "- --counts"), input: source)
    expect run.exit_code == 0 and run.stderr.lines().size == 4
    expect run.stderr.starts_with("{bare(1)}{bare(2)}{too_short(7)}seedfall: held back ")
  })
}

test "a piece that's held back isn't counted as released" with scenarios {
  blocked = """
    \{"greeting": \{"text": "Joy", "x": 0, "y": 0, "width": 800, "height": 536\},
     "mix": \{"seeds": 1, "leaves": 2\}\}
    """
  with_tool(() => {
    expect run_command("- --counts", input: blocked) == CommandResult {
      stdout: "{empty_rows}\n0 released, 3 held back, 600 rejected\n",
      stderr: "seedfall: held back 3 of the mix, for want of a clear path\n",
    }
  })
}

const empty_rows = """
    second released  falling  resting     gone
         0        0        0        0        0
         1        0        0        0        0
         2        0        0        0        0
         3        0        0        0        0
         4        0        0        0        0
  """

test "a ledge right under the greeting's box gets a warning, even with an empty mix"
    with scenarios {
  source = card_of(`"ledges": [[[300, 250], [500, 250], [500, 260], [300, 260]]],`, "")
  with_tool(() => {
    expect run_command("- --counts", input: source) == CommandResult {
      stdout: "{empty_rows}\n0 released, 0 held back, 0 rejected\n",
      stderr: bare(0),
    }
  })
}

test "a mistake in the card is named, and exits with 2" with scenarios {
  (field, message) = each(
    (
      `"branches": [[[0, 250], [400, 250], [400, 260]], [[0, 249], [400, 249], [400, 260]]],`,
      "branches[1] overlaps the greeting's box",
    ),
    (`"ledgs": [],`, "line 1: ledgs isn't allowed here. Did you mean ledges?"),
  )

  with_tool(() => {
    expect run_command("-", input: card_of(field, "")) == refusal("-: {message}")
  })
}

test "an outline that's both a ledge and a branch holds a ledge's pile" with scenarios {
  shelf = "[[[20, 120], [200, 120], [200, 130], [20, 130]]]"
  source = """
    \{"width": 300, "height": 240, "ground": 10, "mix": \{"flakes": 1500\},
     "greeting": \{"text": "Joy", "x": 230, "y": 20, "width": 60, "height": 30\},
     "ledges": {shelf}, "branches": {shelf}\}
    """
  counts = """
      second released  falling  resting     gone
           0        8        8        0        0
           1       82       79        3        0
           2      157      140        7       10
           3      233      138       25       70
           4      308      148       57      103
           5      383      177       97      109
           6      458      193      155      110
           7      532      186      224      122
           8      607      201      279      127
           9      682      217      335      130
          10      757      217      408      132
          11      832      186      508      138
          12      907      190      562      155
          13      983      209      612      162
          14     1057      226      663      168
          15     1133      242      704      187
          16     1208      192      719      297
          17     1283      129      787      367
          18     1358      133      851      374
          19     1431      155      893      383
          20     1498      140      921      437
          21     1498      102      942      454
          22     1498       46      994      458
          23     1498       14     1026      458
          24     1498        8     1032      458
          25     1498        5     1035      458
          26     1498        2     1038      458
          27     1498        1     1039      458
          28     1498        0     1040      458
          29     1498        0     1040      458
          30     1498        0     1040      458
          31     1498        0     1040      458
    1498 released, 2 held back, 6903 rejected
    """
  with_tool(() => {
    expect run_command("- --counts", input: source) == CommandResult {
      stdout: "{counts}\n",
      stderr: "seedfall: held back 2 of the mix, for want of a clear path\n",
    }
  })
}

test "a short loop ends a fall in time among ledges, a branch and parting air" with scenarios {
  source = """
    \{"width": 320, "height": 240, "ground": 10, "seconds": 8, "loop": 11, "seed": 7,
     "greeting": \{"text": "Joy", "x": 120, "y": 110, "width": 80, "height": 40\},
     "ledges": [[[110, 100], [210, 100], [210, 104], [110, 104]],
                [[240, 200], [270, 160], [300, 200]]],
     "branches": [[[0, 40], [90, 40], [90, 44], [0, 44]]],
     "mix": \{"seeds": 20, "leaves": 80, "flakes": 300\}, "wind": \{"breeze": -10, "around": 100\}\}
    """
  counts = """
      second released  falling  resting     gone
           0        4        4        0        0
           1       54       49        1        4
           2      105       91        8        6
           3      155      119       28        8
           4      206      139       55       12
           5      255      101      113       41
           6      306       80      162       64
           7      355       93      176       86
           8      400       98      203       99
           9      400       67      228      105
          10      400        0      259      141
          11      400        0      259      141
    400 released, 0 held back, 325 rejected
    """
  with_tool(() => {
    expect run_command("- --counts", input: source)
      == CommandResult { stdout: "{counts}\n", stderr: "{bare(1)}{too_short(14)}" }
  })
}
