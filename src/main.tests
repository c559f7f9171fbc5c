// These tests run the real main on a simulated machine.
import server/scenarios { CommandResult, run_command }
import ./samples { square, valley }

const courtyard: [u8] = embed "../examples/courtyard.canopy"

const small = """
  pole sw 0 0 3 4
  pole se 4 0 3 4
  wall ne 4 4 3
  wall nw 0 4 3
  knots k
  cord 1 sw se ne nw sw
  cord 1 sw k ne
  cord 1 se k nw
  seating family 1 -1 3 3
  """

const small_report = """
  READY: no hollows, enough headroom, and no runoff on the guests.
  At the poles' first heights, water would pool.
  The best of all 4 choices of heights changes 1 pole.

  Anchors (m, N)
  anchor  kind  height    was  pull   east  north     up
  sw      pole   4.000  3.000  4472   3000   3000  -1415
  se      pole   3.000         4283  -3000   3000    585
  ne      wall   3.000         4243  -3000  -3000     85
  nw      wall   3.000         4283   3000  -3000    585

  Headroom (m)
  under          lowest  needed  at
  family          3.000   2.400  se  reaches the cloth's edge
  all the cloth   3.000   2.000  se

  Drip points (m, m²)
  at      x      y  height  nodes   area  lands
  se  4.000  0.000   3.000      3  10.67  clear of the guests
  ne  4.000  4.000   3.000      1   2.67  clear of the guests
  nw  0.000  4.000   3.000      1   2.67  clear of the guests

  Cords (m, N)
  from   to  length  tension
  sw     se   4.123     2062
  se     ne   4.000     2000
  ne     nw   4.000     2000
  nw     sw   4.123     2062
  sw     k    2.933     1467
  k      ne   2.837     1419
  se     k    2.837     1419
  k      nw   2.837     1419
  total      27.691

  Nodes (m)
  node      x      y  height  drains to
  sw    0.000  0.000   4.000  drip point se
  se    4.000  0.000   3.000  drip point se
  ne    4.000  4.000   3.000  drip point ne
  nw    0.000  4.000   3.000  drip point nw
  k     2.000  2.000   3.223  drip point se

  """

fn with_tool(scene: fn()) {
  scenarios.run(
    main,
    autostart: false,
    files: [("small", small.bytes), ("typo", "knots a\ncord 1 a b\n")],
    scene,
  )
}

test "the whole report for a small canopy" with scenarios {
  with_tool(() => {
    expect run_command("small") == CommandResult { stdout: small_report }
    expect run_command("-", input: small) == CommandResult { stdout: small_report }
  })
}

// Checks that a run exits with 1, that its report has this opening, and that it has this line.
fn expect_unready(arguments: Str, input: Str, opening: Str, line: Str) {
  run = run_command(arguments, input: input)
  expect run.exit_code == 1 and run.stdout.starts_with("NOT READY: {opening}")
  expect run.stdout.lines().any(printed => printed.words().list().join(" ") == line)
}

test "each fault is named, and exits with 1" with scenarios {
  with_tool(() => {
    expect_unready(
      "small --tries 1",
      "",
      "water would pool.\nOnly the poles' first heights were tried.",
      "k 2.000 2.000 2.973 1 5.33 0.027",
    )
    expect_unready(
      "-",
      "wall a 0 0 3\nwall b 4 0 3\nwall c 0 4 3\ncord 1 a b c a",
      "water would pool.",
      "c a b 8.00",
    )
    expect_unready(
      "-",
      valley(["4", "4", "3", "3", "4", "4"]) + "seating s 1 2 7 8",
      "water would pool.",
      "c d",
    )
    expect_unready(
      "-",
      square("3", "3", "4", "4") + "seating s 1 -1 3 3",
      "runoff lands on the guests.\nNone of the available pole heights work.",
      "se 4.000 0.000 3.000 2 5.33 ON s",
    )
    expect_unready(
      "- --tries 3",
      small + "\nheadroom 3.5",
      "there's too little headroom.\nThis is the nearest miss in 3 tries",
      "family 3.000 3.500 se TOO LOW",
    )
  })
}

test "it only says that no heights work once it has tried them all" with scenarios {
  with_tool(() => {
    hopeless = small + "\nheadroom 3.5"
    expect run_command("- --tries 4", input: hopeless).stdout.contains("None of the available")
    for tries in 1..4 {
      expect not run_command("- --tries {tries}", input: hopeless).stdout.contains("None of")
    }
  })
}

test "a design that can't be used exits with 2" with scenarios {
  with_tool(() => {
    expect run_command("typo")
      == CommandResult { exit_code: 2, stderr: "canopy: line 2: there's no node called b\n" }
    expect run_command("x")
      == CommandResult { exit_code: 2, stderr: "canopy: \"x\": no such file or folder\n" }
    expect run_command("").exit_code == 2
    expect run_command("small --tries 0").exit_code == 2
  })
}

test "the courtyard is ready once its mast and south pole are raised" {
  event = Wedding(design_file.parse(courtyard.utf8_lossy()))
  expect event.first_trial().shapes[0].has_hollow
  trial = search.adjust(event, search.usual_tries(event)).trial
  expect trial.is_ready() and trial.choice == [0, 0, 0, 0, 0, 0, 1, 0, 2, 0]
}

test "the courtyard needs other heights if its cords get very slack" {
  event = Wedding(design_file.parse(courtyard.utf8_lossy() + "condition slack tension 100"))
  for_usual = event.trial([0, 0, 0, 0, 0, 0, 1, 0, 2, 0])
  expect for_usual.shapes.map(shape => shape.would_pool()) == [false, true]
  expect search.adjust(event, search.usual_tries(event)).trial.is_ready()
}

table OddWord | text: Str {
  nothing     | ""
  zero        | "0"
  tiny        | "0.001"
  huge        | "100000"
  far_back    | "-100000"
  knot        | "k"
  corner      | "sw"
}

test "a design with odd words in it gets a report or a complaint" (changes: List<(u8, OddWord)>) {
  extra = each(
    "",
    "condition c tension 300 weight 30\nlimit pull 4400 sw\nlimit cord 1500 sw k",
    "drain k",
  )
  var words: List<Text> = "{small}\ntension 500\nweight 10\nfall 1\n{extra}".replace("\n", " \n ")
    .split(' ')
    .map(word => word)
  for (at, word) in changes.first_items(4) { words[Int(at) % words.size] = word.text }
  var given = design_file.parse(words.join(" ")) catch _ { return }
  given.settings.span = Int.max_value()  // Even the furthest corner then gets a report.
  event = Wedding(given) catch _ { return }
  outcome = search.adjust(event, 10) catch _ { return }
  expect report.write(event, outcome).starts_with("READY") == outcome.trial.is_ready()
}

// With one knot in its middle, this would sag to 2.29 m and pool over the guests.
const wide = """
  wall a 0 0 2.4
  wall b 12 0 2.4
  wall c 12 8 2.5
  wall d 0 8 2.5
  cord 1 a b c d a
  seating guests 2 2 10 6

  """

const wide_report = """
  READY: no hollows, enough headroom, and no runoff on the guests.
  The poles work at their first heights.

  Anchors (m, N)
  anchor  kind  height  was  pull   east  north    up
  a       wall   2.400       7214   6000   4000  -190
  b       wall   2.400       7214  -6000   4000  -190
  c       wall   2.500       7217  -6000  -4000  -290
  d       wall   2.500       7217   6000  -4000  -290

  Headroom (m)
  under          lowest  needed  at
  guests          2.400   2.400  a   covered
  all the cloth   2.400   2.000  a

  Drip points (m, m²)
  at       x      y  height  nodes   area  lands
  a    0.000  0.000   2.400      2  48.00  clear of the guests
  b   12.000  0.000   2.400      2  48.00  clear of the guests

  Cords (m, N)
  from   to  length  tension
  a      b   12.000     6000
  b      c    8.001     4001
  c      d   12.000     6000
  d      a    8.001     4001
  total      40.001

  Nodes (m)
  node       x      y  height  drains to
  a      0.000  0.000   2.400  drip point a
  b     12.000  0.000   2.400  drip point b
  c     12.000  8.000   2.500  drip point b
  d      0.000  8.000   2.500  drip point a

  """

fn refusal(message: Str) -> CommandResult {
  CommandResult { exit_code: 2, stderr: "canopy: {message}: add knots or raise span\n" }
}

test "a panel that's too wide to judge is refused, unless `span` is raised" with scenarios {
  with_tool(() => {
    expect run_command("-", input: wide) == refusal(
      "1 panel is too wide for a span of 6.000 m, and the widest is 14.422 m from b to d"
    )
    expect run_command("-", input: wide + "span 15") == CommandResult { stdout: wide_report }
  })
}

// A panel that's 3.6 m from west to east, with a guy of 9 m.
fn guyed(north: Str) -> Text {
  """
    wall a 0 0 3
    wall b 3.6 0 3
    wall c 3.6 {north} 3.5
    wall d 0 {north} 3.5
    wall peg -6 -6 0
    cord 1 a b c d a
    cord 1 a peg

    """
}

const guyed_report = """
  READY: no hollows, enough headroom, and no runoff on the guests.
  The poles work at their first heights.

  Anchors (m, N)
  anchor  kind  height  was  pull   east  north     up
  a       wall   3.000       1863  -1200   -600  -1293
  b       wall   3.000       3007  -1800   2400    207
  c       wall   3.500       3014  -1800  -2400   -293
  d       wall   3.500       3014   1800  -2400   -293
  peg     wall   0.000       4500   3000   3000   1500

  Headroom (m)
  under          lowest  needed  at
  all the cloth   3.000   2.000  a

  Drip points (m, m²)
  at        x       y  height  nodes  area  lands
  a     0.000   0.000   3.000      2  8.64  clear of the guests
  b     3.600   0.000   3.000      2  8.64  clear of the guests
  peg  -6.000  -6.000   0.000      1  0.00  no cloth drains here

  Cords (m, N)
  from   to   length  tension
  a      b     3.600     1800
  b      c     4.826     2413
  c      d     3.600     1800
  d      a     4.826     2413
  a      peg   9.000     4500
  total       25.852

  Nodes (m)
  node       x       y  height  drains to
  a      0.000   0.000   3.000  drip point a
  b      3.600   0.000   3.000  drip point b
  c      3.600   4.800   3.500  drip point b
  d      0.000   4.800   3.500  drip point a
  peg   -6.000  -6.000   0.000  drip point peg

  """

test "exactly `span` is allowed, and so is a longer guy" with scenarios {
  with_tool(() => {
    expect run_command("-", input: guyed("4.8")) == CommandResult { stdout: guyed_report }
    expect run_command("-", input: guyed("4.802"))
      == refusal("1 panel is too wide for a span of 6.000 m, and the widest is 6.002 m from b to d")
  })
}

// A guy runs to a peg that's 0.3 m from the band. The pole has these heights.
fn pegged(heights: Str) -> Text {
  """
    wall a 0 0 3
    wall b 4 0 3
    pole c 4 4 {heights}
    wall d 0 4 3.6
    wall peg 6 6 0
    cord 1 a b c d a
    cord 1 c peg
    seating guests 1 1 3 3
    seating band 6.3 5 8 7

    """
}

const pegged_report = """
  READY: no hollows, enough headroom, and no runoff on the guests.
  The poles work at their first heights.

  Anchors (m, N)
  anchor  kind  height  was  pull   east  north     up
  a       wall   3.000       2840   2000   2000    260
  b       wall   3.000       2840  -2000   2000    260
  c       pole   3.600       2565  -1000  -1000  -2140
  d       wall   3.600       2849   2000  -2000   -340
  peg     wall   0.000       2289  -1000  -1000   1800

  Headroom (m)
  under          lowest  needed  at
  guests          3.000   2.400  a   covered
  band                -   2.400  -   uncovered
  all the cloth   3.000   2.000  a

  Drip points (m, m²)
  at       x      y  height  nodes  area  lands
  a    0.000  0.000   3.000      2  8.00  clear of the guests
  b    4.000  0.000   3.000      2  8.00  clear of the guests
  peg  6.000  6.000   0.000      1  0.00  no cloth drains here

  Cords (m, N)
  from   to   length  tension
  a      b     4.000     2000
  b      c     4.045     2023
  c      d     4.000     2000
  d      a     4.045     2023
  c      peg   4.578     2290
  total       20.668

  Nodes (m)
  node      x      y  height  drains to
  a     0.000  0.000   3.000  drip point a
  b     4.000  0.000   3.000  drip point b
  c     4.000  4.000   3.600  drip point b
  d     0.000  4.000   3.600  drip point a
  peg   6.000  6.000   0.000  drip point peg

  """

test "a peg beside the seats wets nobody" with scenarios {
  with_tool(() => {
    expect run_command("-", input: pegged("3.6 4")) == CommandResult { stdout: pegged_report }
  })
}

const door_report = """
  NOT READY: runoff lands on the guests.
  None of the available pole heights work. This is the nearest miss, which changes 0 poles.

  Anchors (m, N)
  anchor  kind  height  was  pull   east  north     up
  a       wall   3.000       2840   2000   2000    260
  b       wall   3.000       2840  -2000   2000    260
  c       pole   3.600       2565  -1000  -1000  -2140
  d       wall   3.600       2849   2000  -2000   -340
  peg     wall   0.000       2289  -1000  -1000   1800

  Headroom (m)
  under          lowest  needed  at
  guests          3.000   2.400  a   covered
  band                -   2.400  -   uncovered
  door                -   2.400  -   uncovered
  all the cloth   3.000   2.000  a

  Drip points (m, m²)
  at       x      y  height  nodes  area  lands
  a    0.000  0.000   3.000      2  8.00  ON door
  b    4.000  0.000   3.000      2  8.00  ON door
  peg  6.000  6.000   0.000      1  0.00  no cloth drains here

  Cords (m, N)
  from   to   length  tension
  a      b     4.000     2000
  b      c     4.045     2023
  c      d     4.000     2000
  d      a     4.045     2023
  c      peg   4.578     2290
  total       20.668

  Nodes (m)
  node      x      y  height  drains to
  a     0.000  0.000   3.000  drip point a
  b     4.000  0.000   3.000  drip point b
  c     4.000  4.000   3.600  drip point b
  d     0.000  4.000   3.600  drip point a
  peg   6.000  6.000   0.000  drip point peg

  """

test "the cloth's runoff still wets the guests, with a peg beside others" with scenarios {
  with_tool(() => {
    expect run_command("-", input: pegged("3.6") + "seating door 3 -2 5 -0.3")
      == CommandResult { exit_code: 1, stdout: door_report }
  })
}

test "a guy over the seats wets nobody, but is too low for them" with scenarios {
  with_tool(() => {
    over = pegged("3.6") + "seating aisle 5.5 5.5 6.1 6.1"
    opening = "there's too little headroom.\n"
    expect_unready("-", over, opening, "aisle 0.000 2.400 peg TOO LOW")
    expect_unready("-", over, opening, "peg 6.000 6.000 0.000 1 0.00 no cloth drains here")
  })
}

const gentle_square = """
  wall a 0 0 3
  wall b 4 0 3
  wall c 4 4 2.975
  wall d 0 4 3.025
  cord 1 a b c d a

  """

const gentle_square_report = """
  NOT READY: water would pool.
  None of the available pole heights work. This is the nearest miss, which changes 0 poles.

  Anchors (m, N)
  anchor  kind  height  was  pull   east  north   up
  a       wall   3.000       2829   2000   2000  -28
  b       wall   3.000       2829  -2000   2000  -52
  c       wall   2.975       2828  -2000  -2000   -3
  d       wall   3.025       2829   2000  -2000  -77

  Headroom (m)
  under          lowest  needed  at
  all the cloth   2.975   2.000  c

  Panels too level to drain (m²)
  corners   area
  d a b c  16.00

  Drip points (m, m²)
  at      x      y  height  nodes  area  lands
  c   4.000  4.000   2.975      2  8.00  clear of the guests
  a   0.000  0.000   3.000      1  4.00  clear of the guests
  b   4.000  0.000   3.000      1  4.00  clear of the guests

  Cords (m, N)
  from   to  length  tension
  a      b    4.000     2000
  b      c    4.000     2001
  c      d    4.000     2001
  d      a    4.000     2001
  total      16.000

  Nodes (m)
  node      x      y  height  drains to
  a     0.000  0.000   3.000  drip point a
  b     4.000  0.000   3.000  drip point b
  c     4.000  4.000   2.975  drip point c
  d     0.000  4.000   3.025  drip point c

  """

test "a square that's gentle beside three sides isn't ready" with scenarios {
  with_tool(() => {
    expect run_command("-", input: gentle_square)
      == CommandResult { exit_code: 1, stdout: gentle_square_report }
  })
}

const gentle_pentagon = """
  wall a 0 0 3
  wall b 4 0 3
  wall c 4 3 3
  wall d 2 4 2.9
  wall e 0 3 3
  cord 1 a b c d e a

  """

const gentle_pentagon_report = """
  NOT READY: water would pool.
  None of the available pole heights work. This is the nearest miss, which changes 0 poles.

  Anchors (m, N)
  anchor  kind  height  was  pull   east  north   up
  a       wall   3.000       2500   2000   1500  -28
  b       wall   3.000       2500  -2000   1500  -28
  c       wall   3.000       1416  -1000  -1000  -78
  d       wall   2.900       1003      0  -1000   72
  e       wall   3.000       1416   1000  -1000  -78

  Headroom (m)
  under          lowest  needed  at
  all the cloth   2.900   2.000  d

  Panels too level to drain (m²)
  corners     area
  e a b c d  14.00

  Drip points (m, m²)
  at      x      y  height  nodes  area  lands
  a   0.000  0.000   3.000      1  2.80  clear of the guests
  b   4.000  0.000   3.000      1  2.80  clear of the guests
  c   4.000  3.000   3.000      1  2.80  clear of the guests
  d   2.000  4.000   2.900      1  2.80  clear of the guests
  e   0.000  3.000   3.000      1  2.80  clear of the guests

  Cords (m, N)
  from   to  length  tension
  a      b    4.000     2000
  b      c    3.000     1500
  c      d    2.238     1120
  d      e    2.238     1120
  e      a    3.000     1500
  total      14.477

  Nodes (m)
  node      x      y  height  drains to
  a     0.000  0.000   3.000  drip point a
  b     4.000  0.000   3.000  drip point b
  c     4.000  3.000   3.000  drip point c
  d     2.000  4.000   2.900  drip point d
  e     0.000  3.000   3.000  drip point e

  """

test "a panel of five corners that's gentle beside a side isn't ready" with scenarios {
  with_tool(() => {
    expect run_command("-", input: gentle_pentagon)
      == CommandResult { exit_code: 1, stdout: gentle_pentagon_report }
  })
}

// Two hooks and two poles, which have these heights.
fn veranda(sw: Str = "3.1 2.6 2.5", se: Str = "3.4 2.7 2.9") -> Text {
  """
    wall nw 0 4.1 3.4
    wall ne 5.2 4.3 3.4
    pole sw 0 0 {sw}
    pole se 5 0 {se}
    knots a b
    cord 2 nw ne se sw nw
    cord 1 nw a b ne
    cord 1.1 sw a
    cord 1 se b
    seating guests 1.5 0.8 3.5 3

    """
}

const five_days = "condition downpour weight 40\ncondition day-five weight 30 tension 300\n"

const five_days_report = """
  READY: no hollows, enough headroom, and no runoff on the guests.
  At the poles' first heights, water would pool.
  The best of all 9 choices of heights changes 1 pole.
  The tables are for usual.

  Conditions (m)
  condition  spare  verdict
  usual      0.500  ready
  downpour   0.500  ready
  day-five   0.500  ready

  Anchors (m, N)
  anchor  kind  height    was  pull   east  north    up
  nw      wall   3.400         7649   5814  -4950  -443
  ne      wall   3.400         8304  -6095  -5600  -668
  sw      pole   3.100         7699   5676   5200   113
  se      pole   2.900  3.400  7638  -5395   5350   784

  Headroom (m)
  under          lowest  needed  at
  guests          2.900   2.400  se  covered
  all the cloth   2.900   2.000  se

  Drip points (m, m²)
  at      x      y  height  nodes   area  lands
  se  5.000  0.000   2.900      3  10.83  clear of the guests
  sw  0.000  0.000   3.100      3  10.58  clear of the guests

  Cords (m, N)
  from   to  length  tension
  nw     ne   5.204     5204
  ne     se   4.334     4334
  se     sw   5.004     5004
  sw     nw   4.111     4111
  nw     a    2.444     1222
  a      b    2.583     1292
  b      ne   2.617     1309
  sw     a    2.349     1292
  se     b    2.424     1213
  total      31.069

  Nodes (m)
  node      x      y  height  drains to
  nw    0.000  4.100   3.400  drip point sw
  ne    5.200  4.300   3.400  drip point se
  sw    0.000  0.000   3.100  drip point sw
  se    5.000  0.000   2.900  drip point se
  a     1.229  2.000   3.173  drip point sw
  b     3.810  2.100   3.124  drip point se

  """

test "one choice of heights serves every condition" with scenarios {
  with_tool(() => {
    expect run_command("-", input: veranda() + five_days)
      == CommandResult { stdout: five_days_report }
  })
}

const day_five_report = """
  READY: no hollows, enough headroom, and no runoff on the guests.
  At the poles' first heights, water would pool.
  The best of all 9 choices of heights changes 1 pole.
  The tables are for day-five.

  Conditions (m)
  condition  spare  verdict
  usual      0.500  ready
  downpour   0.500  ready
  day-five   0.500  ready

  Anchors (m, N)
  anchor  kind  height    was  pull   east  north    up
  nw      wall   3.400         4598   3489  -2970  -392
  ne      wall   3.400         4995  -3657  -3360  -531
  sw      pole   3.100         4619   3406   3120   -61
  se      pole   2.900  3.400  4572  -3237   3210   343

  Headroom (m)
  under          lowest  needed  at
  guests          2.900   2.400  se  covered
  all the cloth   2.900   2.000  se

  Drip points (m, m²)
  at      x      y  height  nodes   area  lands
  se  5.000  0.000   2.900      6  21.41  clear of the guests

  Cords (m, N)
  from   to  length  tension
  nw     ne   5.204     3123
  ne     se   4.334     2601
  se     sw   5.004     3003
  sw     nw   4.111     2467
  nw     a    2.468      741
  a      b    2.583      775
  b      ne   2.645      794
  sw     a    2.350      776
  se     b    2.414      725
  total      31.113

  Nodes (m)
  node      x      y  height  drains to
  nw    0.000  4.100   3.400  drip point se
  ne    5.200  4.300   3.400  drip point se
  sw    0.000  0.000   3.100  drip point se
  se    5.000  0.000   2.900  drip point se
  a     1.229  2.000   2.984  drip point se
  b     3.810  2.100   2.929  drip point se

  """

test "--condition picks the tables" with scenarios {
  with_tool(() => {
    expect run_command("- --condition day-five", input: veranda() + five_days)
      == CommandResult { stdout: day_five_report }
    expect run_command("small --condition usual") == CommandResult { stdout: small_report }
  })
}

test "an unknown condition is named, and exits with 2" with scenarios {
  with_tool(() => {
    expect run_command("- --condition monsoon", input: veranda() + each("", five_days))
      == CommandResult { exit_code: 2, stderr: "canopy: there's no condition called monsoon\n" }
  })
}

const no_common_heights_report = """
  NOT READY: water would pool.
  None of the available pole heights work. This is the nearest miss, which changes 2 poles.
  The tables are for usual.

  Conditions (m)
  condition  spare  verdict
  usual      0.600  water would pool
  downpour   0.600  ready
  day-five   0.600  ready

  Anchors (m, N)
  anchor  kind  height    was  pull   east  north    up
  nw      wall   3.400         7638   5814  -4950   163
  ne      wall   3.400         8293  -6095  -5600  -516
  sw      pole   3.600  3.000  7756   5676   5200  -947
  se      pole   3.000  3.300  7675  -5395   5350  1086

  Headroom (m)
  under          lowest  needed  at
  guests          3.000   2.400  se  covered
  all the cloth   3.000   2.000  se

  Cords too level to drain
  from  to
  nw    a

  Drip points (m, m²)
  at      x      y  height  nodes   area  lands
  se  5.000  0.000   3.000      4  15.47  clear of the guests
  ne  5.200  4.300   3.400      1   3.01  clear of the guests
  nw  0.000  4.100   3.400      1   2.93  clear of the guests

  Cords (m, N)
  from   to  length  tension
  nw     ne   5.204     5204
  ne     se   4.323     4324
  se     sw   5.036     5036
  sw     nw   4.105     4105
  nw     a    2.433     1217
  a      b    2.587     1294
  b      ne   2.608     1305
  sw     a    2.357     1297
  se     b    2.425     1213
  total      31.078

  Nodes (m)
  node      x      y  height  drains to
  nw    0.000  4.100   3.400  drip point nw
  ne    5.200  4.300   3.400  drip point ne
  sw    0.000  0.000   3.600  drip point se
  se    5.000  0.000   3.000  drip point se
  a     1.229  2.000   3.384  drip point se
  b     3.810  2.100   3.228  drip point se

  """

test "no heights work if none serve all of the conditions" with scenarios {
  with_tool(() => {
    text = veranda("3 3.6", "3.3 3") + five_days
    expect run_command("-", input: text)
      == CommandResult { exit_code: 1, stdout: no_common_heights_report }

    // The tables of a condition that's ready don't make the canopy ready.
    picked = run_command("- --condition downpour", input: text)
    expect picked.exit_code == 1
      and picked.stdout.lines()[..2] == no_common_heights_report.lines()[..2]
    expect picked.stdout.lines()[2] == "The tables are for downpour."
  })
}

test "headroom that's lacking is negative, and is rounded down" with scenarios {
  with_tool(() => {
    // The knot sags to 2.973333 m as usual, and to 2.946667 m when it's wet.
    text = square("3", "3", "3", "3") + "clearance 2.947\ncondition wet weight 20"
    opening = "water would pool; there's too little headroom.\n"
    expect_unready("-", text, opening, "usual 0.026 water would pool")
    expect_unready("-", text, opening, "wet -0.001 water would pool; there's too little headroom")
  })
}

test "a limit on two nodes that no cord joins exits with 2" with scenarios {
  with_tool(() => {
    expect run_command("-", input: veranda() + "limit cord 5000 nw a se\n")
      == CommandResult { exit_code: 2, stderr: "canopy: line 11: no cord joins a and se\n" }
  })
}

const limits_report = """
  READY: no hollows, enough headroom, and no runoff on the guests.
  At the poles' first heights, a limit is exceeded.
  The best of all 9 choices of heights changes 1 pole.

  Limits (N)
  limit  on  allowed  greatest  in
  lift   sw        0      -101  usual
  lift   se     1246      1246  usual
  pull   nw     9000      7650  usual
  pull   ne     9000      8326  usual

  Anchors (m, N)
  anchor  kind  height    was  pull   east  north    up
  nw      wall   3.400         7650   5814  -4950  -455
  ne      wall   3.400         8326  -6095  -5600  -905
  sw      pole   3.100         7698   5676   5200  -101
  se      pole   2.700  3.400  7700  -5395   5350  1246

  Headroom (m)
  under          lowest  needed  at
  guests          2.700   2.400  se  covered
  all the cloth   2.700   2.000  se

  Drip points (m, m²)
  at      x      y  height  nodes   area  lands
  se  5.000  0.000   2.700      4  15.62  clear of the guests
  ne  5.200  4.300   3.400      1   3.01  clear of the guests
  sw  0.000  0.000   3.100      1   2.78  clear of the guests

  Cords (m, N)
  from   to  length  tension
  nw     ne   5.204     5204
  ne     se   4.361     4362
  se     sw   5.016     5016
  sw     nw   4.111     4111
  nw     a    2.446     1224
  a      b    2.585     1293
  b      ne   2.626     1313
  sw     a    2.348     1292
  se     b    2.439     1220
  total      31.136

  Nodes (m)
  node      x      y  height  drains to
  nw    0.000  4.100   3.400  drip point se
  ne    5.200  4.300   3.400  drip point ne
  sw    0.000  0.000   3.100  drip point sw
  se    5.000  0.000   2.700  drip point se
  a     1.229  2.000   3.149  drip point se
  b     3.810  2.100   3.050  drip point se

  """

test "the poles are changed to keep within the limits, and an equal figure passes" with scenarios {
  with_tool(() => {
    limits = "limit lift 0 sw\nlimit lift 1246 se\nlimit pull 9000 nw ne\n"
    expect run_command("-", input: veranda() + limits) == CommandResult { stdout: limits_report }
  })
}

const many_faults_report = """
  NOT READY: water would pool; runoff lands on the guests; a limit is exceeded.
  Only the poles' first heights were tried.
  The tables are for gusty.

  Conditions (m)
  condition  spare  verdict
  usual      0.700  ready
  gusty      0.700  runoff lands on the guests
  fresh      0.700  a limit is exceeded
  downpour   0.692  water would pool

  Limits (N)
  limit  on     allowed  greatest  in
  cord   se ne     6764      5597  fresh
  cord   ne nw     6764      6765  fresh  OVER
  lift   nw           0      -412  usual

  Anchors (m, N)
  anchor  kind  height  was  pull   east  north    up
  nw      wall   3.400       7647   5814  -4950  -412
  ne      wall   3.400       8277  -6095  -5600   -74
  sw      pole   3.100       7725   5676   5200   646
  se      pole   3.400       7607  -5395   5350  -373

  Headroom (m)
  under          lowest  needed  at
  guests          3.100   2.400  sw  covered
  all the cloth   3.100   2.000  sw

  Drip points (m, m²)
  at      x      y  height  nodes   area  lands
  sw  0.000  0.000   3.100      6  21.41  ON guests

  Cords (m, N)
  from   to  length  tension
  nw     ne   5.204     5204
  ne     se   4.305     4305
  se     sw   5.009     5009
  sw     nw   4.111     4111
  nw     a    2.439     1220
  a      b    2.584     1292
  b      ne   2.604     1303
  sw     a    2.351     1294
  se     b    2.416     1208
  total      31.022

  Nodes (m)
  node      x      y  height  drains to
  nw    0.000  4.100   3.400  drip point sw
  ne    5.200  4.300   3.400  drip point sw
  sw    0.000  0.000   3.100  drip point sw
  se    5.000  0.000   3.400  drip point sw
  a     1.229  2.000   3.233  drip point sw
  b     3.810  2.100   3.311  drip point sw

  """

test "the verdict names the faults of all conditions, and the tables show the first"
    with scenarios {
  with_tool(() => {
    lines = """
      limit cord 6764 se ne nw
      condition gusty splash 1.8
      condition fresh tension 650
      condition downpour weight 40
      limit lift 0 nw
      """
    expect run_command("- --tries 1", input: veranda() + lines)
      == CommandResult { exit_code: 1, stdout: many_faults_report }
  })
}

const limits_throughout_report = """
  READY: no hollows, enough headroom, and no runoff on the guests.
  At the poles' first heights, water would pool.
  The best of all 9 choices of heights changes 1 pole.
  The tables are for usual.

  Conditions (m)
  condition  spare  verdict
  usual      0.200  ready
  downpour   0.200  ready
  day-five   0.200  ready

  Limits (N)
  limit  on  allowed  greatest  in
  pull   ne     8300      8282  downpour
  lift   se      700      -671  day-five
  lift   sw     1850      1811  usual

  Anchors (m, N)
  anchor  kind  height    was  pull   east  north     up
  nw      wall   3.400         7703   5814  -4950  -1012
  ne      wall   3.400         8278  -6095  -5600   -107
  sw      pole   2.600  3.100  7908   5676   5200   1811
  se      pole   3.400         7652  -5395   5350   -906

  Headroom (m)
  under          lowest  needed  at
  guests          2.600   2.400  sw  covered
  all the cloth   2.600   2.000  sw

  Drip points (m, m²)
  at      x      y  height  nodes   area  lands
  sw  0.000  0.000   2.600      4  15.62  clear of the guests
  nw  0.000  4.100   3.400      1   2.93  clear of the guests
  se  5.000  0.000   3.400      1   2.87  clear of the guests

  Cords (m, N)
  from   to  length  tension
  nw     ne   5.204     5204
  ne     se   4.305     4305
  se     sw   5.064     5064
  sw     nw   4.177     4178
  nw     a    2.460     1231
  a      b    2.591     1296
  b      ne   2.607     1304
  sw     a    2.387     1314
  se     b    2.419     1210
  total      31.214

  Nodes (m)
  node      x      y  height  drains to
  nw    0.000  4.100   3.400  drip point nw
  ne    5.200  4.300   3.400  drip point sw
  sw    0.000  0.000   2.600  drip point sw
  se    5.000  0.000   3.400  drip point se
  a     1.229  2.000   3.034  drip point sw
  b     3.810  2.100   3.245  drip point sw

  """

test "limits hold in every condition" with scenarios {
  with_tool(() => {
    limits = "limit pull 8300 ne\nlimit lift 700 se\nlimit lift 1850 sw\n"
    expect run_command("-", input: veranda() + five_days + limits)
      == CommandResult { stdout: limits_throughout_report }
  })
}

// The cloth is tied down over a tank. This has nine lines.
const over_tank = """
  wall nw 0 4.1 3.4
  wall ne 5.2 4.3 3.5
  wall sw 0 0 3.3
  wall se 5 0 3.6
  pole tank 1.3 2.1 2.6
  cord 2 nw ne se sw nw
  cord 1 nw tank ne
  cord 1 sw tank se
  seating guests 3 1.2 4.4 3

  """

test "a drain that can't be used exits with 2" with scenarios {
  (input, message) = each(
    (
      over_tank.replace(" se", " gate") + "drain gate\n",
      "gate is on the rim, so it can't have a drain",
    ),
    (over_tank + "drain well\n", "line 10: there's no node called well"),
    (over_tank + "drain tank\ndrain tank\n", "line 11: there's already a drain at tank"),
  )
  with_tool(() => {
    expect run_command("-", input: input)
      == CommandResult { exit_code: 2, stderr: "canopy: {message}\n" }
  })
}

const over_tank_report = """
  READY: no hollows, enough headroom, and no runoff on the guests.
  The poles work at their first heights.

  Anchors (m, N)
  anchor  kind  height  was  pull   east  north    up
  nw      wall   3.400       7643   5850  -4900  -427
  ne      wall   3.500       9254  -7350  -5600  -495
  sw      wall   3.300       7645   5650   5150    24
  se      wall   3.600       8587  -6650   5350  -945
  tank    pole   2.600       2984   2500      0  1629

  Headroom (m)
  under          lowest  needed  at
  guests          2.600   2.400  tank  covered
  all the cloth   2.600   2.000  tank

  Drip points (m, m²)
  at        x      y  height  nodes   area  lands
  tank  1.300  2.100   2.600      5  21.41  clear of the guests

  Cords (m, N)
  from   to    length  tension
  nw     ne     5.205     5205
  ne     se     4.306     4306
  se     sw     5.009     5009
  sw     nw     4.101     4102
  nw     tank   2.516     1258
  tank   ne     4.567     2284
  sw     tank   2.567     1284
  tank   se     4.370     2186
  total        32.642

  Nodes (m)
  node      x      y  height  drains to
  nw    0.000  4.100   3.400  drip point tank
  ne    5.200  4.300   3.500  drip point tank
  sw    0.000  0.000   3.300  drip point tank
  se    5.000  0.000   3.600  drip point tank
  tank  1.300  2.100   2.600  drip point tank

  """

test "a drain empties a low spot" with scenarios {
  with_tool(() => {
    expect run_command("-", input: over_tank + "drain tank\n")
      == CommandResult { stdout: over_tank_report }
  })
}

test "a drain over the seats wets the guests" with scenarios {
  with_tool(() => {
    expect_unready(
      "-",
      over_tank + "drain tank\nseating band 1 2 2 3",
      "runoff lands on the guests.\nNone of the available pole heights work.",
      "tank 1.300 2.100 2.600 5 21.41 ON band",
    )
  })
}

const drain_on_slope_report = """
  READY: no hollows, enough headroom, and no runoff on the guests.
  The poles work at their first heights.

  Anchors (m, N)
  anchor  kind  height  was  pull   east  north     up
  nw      wall   3.900       7747   5814  -4950  -1307
  ne      wall   4.300       8346  -6095  -5600  -1073
  sw      wall   2.500       8351   5676   5200   3237
  se      wall   3.900       7673  -5395   5350  -1071

  Headroom (m)
  under          lowest  needed  at
  all the cloth   2.500   2.000  sw

  Drip points (m, m²)
  at      x      y  height  nodes   area  lands
  a   1.229  2.000   3.344      3  12.83  clear of the guests
  nw  0.000  4.100   3.900      1   2.93  clear of the guests
  se  5.000  0.000   3.900      1   2.87  clear of the guests
  sw  0.000  0.000   2.500      1   2.78  clear of the guests

  Cords (m, N)
  from   to  length  tension
  nw     ne   5.219     5220
  ne     se   4.323     4324
  se     sw   5.192     5193
  sw     nw   4.332     4333
  nw     a    2.496     1248
  a      b    2.625     1313
  b      ne   2.647     1324
  sw     a    2.495     1373
  se     b    2.415     1208
  total      31.745

  Nodes (m)
  node      x      y  height  drains to
  nw    0.000  4.100   3.900  drip point nw
  ne    5.200  4.300   4.300  drip point a
  sw    0.000  0.000   2.500  drip point sw
  se    5.000  0.000   3.900  drip point se
  a     1.229  2.000   3.344  drip point a
  b     3.810  2.100   3.815  drip point a

  """

test "a drain on a slope takes the water that gets to it, and no more" with scenarios {
  with_tool(() => {
    sloping = """
      drain a
      wall nw 0 4.1 3.9
      wall ne 5.2 4.3 4.3
      wall sw 0 0 2.5
      wall se 5 0 3.9
      knots a b
      cord 2 nw ne se sw nw
      cord 1 nw a b ne
      cord 1.1 sw a
      cord 1 se b

      """
    expect run_command("-", input: sloping) == CommandResult { stdout: drain_on_slope_report }
  })
}

const drained_downpour_report = """
  READY: no hollows, enough headroom, and no runoff on the guests.
  The poles work at their first heights.
  The tables are for downpour.

  Conditions (m)
  condition  spare  verdict
  usual      1.100  ready
  downpour   1.045  ready

  Anchors (m, N)
  anchor  kind  height  was  pull   east  north    up
  nw      wall   3.400       7662   5814  -4950  -624
  ne      wall   3.400       8282  -6095  -5600  -292
  sw      pole   3.100       7710   5676   5200   431
  se      pole   3.400       7621  -5395   5350  -585

  Headroom (m)
  under          lowest  needed  at
  all the cloth   3.045   2.000  a

  Drip points (m, m²)
  at      x      y  height  nodes   area  lands
  a   1.229  2.000   3.045      6  21.41  clear of the guests

  Cords (m, N)
  from   to  length  tension
  nw     ne   5.204     5204
  ne     se   4.305     4305
  se     sw   5.009     5009
  sw     nw   4.111     4111
  nw     a    2.459     1230
  a      b    2.584     1292
  b      ne   2.618     1309
  sw     a    2.348     1292
  se     b    2.430     1216
  total      31.067

  Nodes (m)
  node      x      y  height  drains to
  nw    0.000  4.100   3.400  drip point a
  ne    5.200  4.300   3.400  drip point a
  sw    0.000  0.000   3.100  drip point a
  se    5.000  0.000   3.400  drip point a
  a     1.229  2.000   3.045  drip point a
  b     3.810  2.100   3.116  drip point a

  """

test "a drain gets the first heights through a downpour" with scenarios {
  with_tool(() => {
    unseated = veranda().replace("seating guests 1.5 0.8 3.5 3\n", "")
    expect run_command(
      "- --condition downpour",
      input: unseated + "condition downpour weight 50\ndrain a\n",
    ) == CommandResult { stdout: drained_downpour_report }
  })
}

// The cloth is tied down at a and b, which are nearly level.
const gutter = """
  wall nw 0 4.1 3.4
  wall ne 5.2 4.3 3.5
  wall sw 0 0 3.3
  wall se 5 0 3.6
  pole a 1.4 2.1 2.71
  pole b 3.7 2.2 2.7
  cord 2 nw ne se sw nw
  cord 1 nw a b ne
  cord 1 sw a
  cord 1 se b

  """

const two_drains_report = """
  NOT READY: water would pool.
  None of the available pole heights work. This is the nearest miss, which changes 0 poles.

  Anchors (m, N)
  anchor  kind  height  was  pull   east  north    up
  nw      wall   3.400       7679   5900  -4900  -374
  ne      wall   3.500       8295  -6150  -5550  -429
  sw      wall   3.300       7682   5700   5150    76
  se      wall   3.600       7722  -5450   5400  -880
  a       pole   2.710        638   -250      0   587
  b       pole   2.700        850    250   -100   806

  Headroom (m)
  under          lowest  needed  at
  all the cloth   2.700   2.000  b

  Cords too level to drain
  from  to
  a     b

  Drip points (m, m²)
  at      x      y  height  nodes   area  lands
  b   3.700  2.200   2.700      3  10.78  clear of the guests
  a   1.400  2.100   2.710      3  10.63  clear of the guests

  Cords (m, N)
  from   to  length  tension
  nw     ne   5.205     5205
  ne     se   4.306     4306
  se     sw   5.009     5009
  sw     nw   4.101     4102
  nw     a    2.537     1269
  a      b    2.302     1152
  b      ne   2.702     1351
  sw     a    2.592     1296
  se     b    2.709     1355
  total      31.463

  Nodes (m)
  node      x      y  height  drains to
  nw    0.000  4.100   3.400  drip point a
  ne    5.200  4.300   3.500  drip point b
  sw    0.000  0.000   3.300  drip point a
  se    5.000  0.000   3.600  drip point b
  a     1.400  2.100   2.710  drip point a
  b     3.700  2.200   2.700  drip point b

  """

test "a level cord holds water, even between two drains" with scenarios {
  with_tool(() => {
    expect run_command("-", input: gutter + "drain a\ndrain b\n")
      == CommandResult { exit_code: 1, stdout: two_drains_report }
  })
}

const one_drain_report = """
  NOT READY: water would pool.
  None of the available pole heights work. This is the nearest miss, which changes 0 poles.

  Anchors (m, N)
  anchor  kind  height  was  pull   east  north    up
  nw      wall   3.400       7679   5900  -4900  -374
  ne      wall   3.500       8295  -6150  -5550  -429
  sw      wall   3.300       7682   5700   5150    76
  se      wall   3.600       7722  -5450   5400  -880
  a       pole   2.710        638   -250      0   587
  b       pole   2.700        850    250   -100   806

  Headroom (m)
  under          lowest  needed  at
  all the cloth   2.700   2.000  b

  Cords too level to drain
  from  to
  a     b

  Hollows (m, m²)
  at      x      y  height  nodes   area  depth
  b   3.700  2.200   2.700      3  10.78  0.010

  Drip points (m, m²)
  at      x      y  height  nodes   area  lands
  a   1.400  2.100   2.710      3  10.63  clear of the guests

  Cords (m, N)
  from   to  length  tension
  nw     ne   5.205     5205
  ne     se   4.306     4306
  se     sw   5.009     5009
  sw     nw   4.101     4102
  nw     a    2.537     1269
  a      b    2.302     1152
  b      ne   2.702     1351
  sw     a    2.592     1296
  se     b    2.709     1355
  total      31.463

  Nodes (m)
  node      x      y  height  drains to
  nw    0.000  4.100   3.400  drip point a
  ne    5.200  4.300   3.500  hollow b
  sw    0.000  0.000   3.300  drip point a
  se    5.000  0.000   3.600  hollow b
  a     1.400  2.100   2.710  drip point a
  b     3.700  2.200   2.700  hollow b

  """

test "a hollow is as deep as the way to a drain" with scenarios {
  with_tool(() => {
    expect run_command("-", input: gutter + "drain a\n")
      == CommandResult { exit_code: 1, stdout: one_drain_report }
  })
}

const hooked = """
  wall a 0 0 3
  wall a1 2 0 3
  wall b 4 0 3
  wall b1 4 2 3.17
  wall c 4 4 3.34
  wall c1 2 4 3.34
  wall d 0 4 3.34
  wall d1 0 2 3.17
  knots m
  cord 1 a a1 b b1 c c1 d d1 a
  cord 1 a m c
  cord 1 b m d
  weight 40
  tension 300
  """

const hooked_report = """
  NOT READY: water would pool.
  None of the available pole heights work. This is the nearest miss, which changes 0 poles.

  Anchors (m, N)
  anchor  kind  height  was  pull   east  north    up
  a       wall   3.000       1697   1200   1200   -22
  a1      wall   3.000         36      0      0   -36
  b       wall   3.000       1697  -1200   1200   -22
  b1      wall   3.170         36      0      0   -36
  c       wall   3.340       1712  -1200  -1200  -226
  c1      wall   3.340         36      0      0   -36
  d       wall   3.340       1712   1200  -1200  -226
  d1      wall   3.170         36      0      0   -36

  Headroom (m)
  under          lowest  needed  at
  all the cloth   2.992   2.000  m

  Panels too level to drain (m²)
  corners   area
  m a a1 b  4.00

  Cords too level to drain
  from  to
  a     m
  b     m

  Hollows (m, m²)
  at      x      y  height  nodes  area  depth
  m   2.000  2.000   2.992      4  9.78  0.008

  Drip points (m, m²)
  at      x      y  height  nodes  area  lands
  a   0.000  0.000   3.000      2  2.67  clear of the guests
  b   4.000  0.000   3.000      2  2.67  clear of the guests
  a1  2.000  0.000   3.000      1  0.89  clear of the guests

  Cords (m, N)
  from   to  length  tension
  a      a1   2.000      600
  a1     b    2.000      600
  b      b1   2.007      603
  b1     c    2.007      603
  c      c1   2.000      600
  c1     d    2.000      600
  d      d1   2.007      603
  d1     a    2.007      603
  a      m    2.828      849
  m      c    2.850      855
  b      m    2.828      849
  m      d    2.850      855
  total      27.385

  Nodes (m)
  node      x      y  height  drains to
  a     0.000  0.000   3.000  drip point a
  a1    2.000  0.000   3.000  drip point a1
  b     4.000  0.000   3.000  drip point b
  b1    4.000  2.000   3.170  drip point b
  c     4.000  4.000   3.340  hollow m
  c1    2.000  4.000   3.340  hollow m
  d     0.000  4.000   3.340  hollow m
  d1    0.000  2.000   3.170  drip point a
  m     2.000  2.000   2.992  hollow m

  """

test "hooks along the walls don't hide a hollow" with scenarios {
  with_tool(() => {
    expect run_command("-", input: hooked) == CommandResult { exit_code: 1, stdout: hooked_report }
  })
}

const bowed = """
  wall a 0 0 3
  wall a1 1.9 -0.41 3.02
  wall b 4 0 3.13
  wall b1 4.63 2.1 3.5
  wall c 4 4 4
  wall c1 2.7 3.98 3.97
  wall c2 1.2 4.01 3.93
  wall d 0 4 3.9
  knots m
  cord 1 a a1 b b1 c c1 c2 d a
  cord 1 a m c
  cord 1 b m d
  weight 40
  tension 300
  """

const bowed_report = """
  READY: no hollows, enough headroom, and no runoff on the guests.
  The poles work at their first heights.

  Anchors (m, N)
  anchor  kind  height  was  pull   east  north    up
  a       wall   3.000       2063   1170   1677   276
  a1      wall   3.020        254     60    246   -16
  b       wall   3.130       1520  -1041   1107    40
  b1      wall   3.500        383   -378    -60   -14
  c       wall   4.000       1490   -801  -1176  -442
  c1      wall   3.970         69    -60     15   -30
  c2      wall   3.930         94     90    -12   -24
  d       wall   3.900       2101    960  -1797  -514

  Headroom (m)
  under          lowest  needed  at
  all the cloth   3.000   2.000  a

  Drip points (m, m²)
  at      x       y  height  nodes  area  lands
  a   0.000   0.000   3.000      2  7.99  clear of the guests
  b1  4.630   2.100   3.500      2  3.29  clear of the guests
  b   4.000   0.000   3.130      1  2.39  clear of the guests
  d   0.000   4.000   3.900      1  2.00  clear of the guests
  a1  1.900  -0.410   3.020      1  1.07  clear of the guests
  c1  2.700   3.980   3.970      1  0.66  clear of the guests
  c2  1.200   4.010   3.930      1  0.66  clear of the guests

  Cords (m, N)
  from   to  length  tension
  a      a1   1.944      584
  a1     b    2.142      643
  b      b1   2.223      668
  b1     c    2.063      619
  c      c1   1.300      391
  c1     c2   1.501      451
  c2     d    1.200      361
  d      a    4.100     1230
  a      m    2.847      854
  m      c    2.909      873
  b      m    2.835      851
  m      d    2.887      867
  total      27.952

  Nodes (m)
  node      x       y  height  drains to
  a     0.000   0.000   3.000  drip point a
  a1    1.900  -0.410   3.020  drip point a1
  b     4.000   0.000   3.130  drip point b
  b1    4.630   2.100   3.500  drip point b1
  c     4.000   4.000   4.000  drip point b1
  c1    2.700   3.980   3.970  drip point c1
  c2    1.200   4.010   3.930  drip point c2
  d     0.000   4.000   3.900  drip point d
  m     2.000   2.000   3.321  drip point a

  """

test "anchors where a wall bends a little are hooks, and one where it bends more isn't"
    with scenarios {
  with_tool(() => {
    expect run_command("-", input: bowed) == CommandResult { stdout: bowed_report }
  })
}

const round_the_corner = """
  wall a 0 0 3.5
  wall n 2 0 3
  wall q 4 -0.5 3.1
  wall p 0 1 3.1
  wall l -1 2 2.4
  wall s 2 -2 3.5
  cord 1 a n q p l a s q
  cord 1 n s
  """

const round_the_corner_report = """
  NOT READY: water would pool.
  None of the available pole heights work. This is the nearest miss, which changes 0 poles.

  Anchors (m, N)
  anchor  kind  height  was  pull   east  north    up
  a       wall   3.500       1705   1500      0  -811
  n       wall   3.000       1359      0  -1250   533
  q       wall   3.100       4010  -4000    250   139
  p       wall   3.100       1561   1500   -250  -354
  l       wall   2.400       2013   1000  -1500   896
  s       wall   3.500       2789      0   2750  -463

  Headroom (m)
  under          lowest  needed  at
  all the cloth   2.400   2.000  l

  Hollows (m, m²)
  at      x      y  height  nodes  area  depth
  n   2.000  0.000   3.000      2  3.07  0.100

  Drip points (m, m²)
  at       x       y  height  nodes  area  lands
  a    0.000   0.000   3.500      1  1.07  clear of the guests
  q    4.000  -0.500   3.100      1  1.07  clear of the guests
  p    0.000   1.000   3.100      1  0.40  clear of the guests
  l   -1.000   2.000   2.400      1  0.40  clear of the guests

  Cords (m, N)
  from   to  length  tension
  a      n    2.062     1031
  n      q    2.064     1032
  q      p    4.272     2137
  p      l    1.578      789
  l      a    2.492     1246
  a      s    2.828     1415
  s      q    2.532     1266
  n      s    2.062     1031
  total      19.889

  Nodes (m)
  node       x       y  height  drains to
  a      0.000   0.000   3.500  drip point a
  n      2.000   0.000   3.000  hollow n
  q      4.000  -0.500   3.100  drip point q
  p      0.000   1.000   3.100  drip point p
  l     -1.000   2.000   2.400  drip point l
  s      2.000  -2.000   3.500  hollow n

  """

test "a low corner that's out of sight doesn't drain a hollow" with scenarios {
  with_tool(() => {
    expect run_command("-", input: round_the_corner)
      == CommandResult { exit_code: 1, stdout: round_the_corner_report }
  })
}

const narrow = """
  wall a 0 0 3
  wall n 3 0 3
  wall q 5.5 0 3.9
  wall p 0 0.5 2.6
  cord 1 a n q p a
  seating guests 1.9 -1 2.4 -0.25
  """

const narrow_report = """
  NOT READY: runoff lands on the guests.
  None of the available pole heights work. This is the nearest miss, which changes 0 poles.

  Anchors (m, N)
  anchor  kind  height  was  pull   east  north     up
  a       wall   3.000       1534   1500    250   -203
  n       wall   3.000        512   -250      0    447
  q       wall   3.900       4157  -4000    250  -1103
  p       wall   2.600       2920   2750   -500    847

  Headroom (m)
  under          lowest  needed  at
  guests              -   2.400  -   uncovered
  all the cloth   2.600   2.000  p

  Drip points (m, m²)
  at      x      y  height  nodes  area  lands
  a   0.000  0.000   3.000      1  0.34  ON guests
  n   3.000  0.000   3.000      1  0.34  ON guests
  q   5.500  0.000   3.900      1  0.34  clear of the guests
  p   0.000  0.500   2.600      1  0.34  clear of the guests

  Cords (m, N)
  from   to  length  tension
  a      n    3.000     1500
  n      q    2.657     1329
  q      p    5.674     2837
  p      a    0.640      321
  total      11.971

  Nodes (m)
  node      x      y  height  drains to
  a     0.000  0.000   3.000  drip point a
  n     3.000  0.000   3.000  drip point n
  q     5.500  0.000   3.900  drip point q
  p     0.000  0.500   2.600  drip point p

  """

test "a narrow panel spills beside a high anchor that's in line with its edge" with scenarios {
  with_tool(() => {
    expect run_command("-", input: narrow) == CommandResult { exit_code: 1, stdout: narrow_report }
  })
}

const zigzag = """
  wall a 0 2 3
  wall b 0 3.5 3.03
  wall c 2 5.5 3
  wall d 3.5 5.5 3.03
  wall e 5.5 3.5 3
  wall f 5.5 2 3.03
  wall g 3.5 0 3
  wall h 2 0 3.03
  cord 1 a b c d e f g h a
  """

const zigzag_report = """
  NOT READY: water would pool.
  None of the available pole heights work. This is the nearest miss, which changes 0 poles.

  Anchors (m, N)
  anchor  kind  height  was  pull   east  north   up
  a       wall   3.000       1031   1000   -250    2
  b       wall   3.030       1032   1000    250  -58
  c       wall   3.000       1031   -250  -1000    2
  d       wall   3.030       1032    250  -1000  -58
  e       wall   3.000       1031  -1000    250    2
  f       wall   3.030       1032  -1000   -250  -58
  g       wall   3.000       1031    250   1000    2
  h       wall   3.030       1032   -250   1000  -58

  Headroom (m)
  under          lowest  needed  at
  all the cloth   3.000   2.000  a

  Panels too level to drain (m²)
  corners           area
  b a h g f e d c  22.25

  Drip points (m, m²)
  at      x      y  height  nodes  area  lands
  a   0.000  2.000   3.000      1  2.78  clear of the guests
  b   0.000  3.500   3.030      1  2.78  clear of the guests
  c   2.000  5.500   3.000      1  2.78  clear of the guests
  d   3.500  5.500   3.030      1  2.78  clear of the guests
  e   5.500  3.500   3.000      1  2.78  clear of the guests
  f   5.500  2.000   3.030      1  2.78  clear of the guests
  g   3.500  0.000   3.000      1  2.78  clear of the guests
  h   2.000  0.000   3.030      1  2.78  clear of the guests

  Cords (m, N)
  from   to  length  tension
  a      b    1.500      751
  b      c    2.829     1415
  c      d    1.500      751
  d      e    2.829     1415
  e      f    1.500      751
  f      g    2.829     1415
  g      h    1.500      751
  h      a    2.829     1415
  total      17.316

  Nodes (m)
  node      x      y  height  drains to
  a     0.000  2.000   3.000  drip point a
  b     0.000  3.500   3.030  drip point b
  c     2.000  5.500   3.000  drip point c
  d     3.500  5.500   3.030  drip point d
  e     5.500  3.500   3.000  drip point e
  f     5.500  2.000   3.030  drip point f
  g     3.500  0.000   3.000  drip point g
  h     2.000  0.000   3.030  drip point h

  """

test "a nearly level panel isn't ready, though its edge zigzags" with scenarios {
  with_tool(() => {
    expect run_command("-", input: zigzag) == CommandResult { exit_code: 1, stdout: zigzag_report }
  })
}

const just_enough_rise = """
  wall a 0.3 0 3
  wall b 4.3 0 3
  wall c 4.3 3 3.03
  wall e 2.3 3 3.03
  wall d 0.3 3 3.03
  cord 1 a b c e d a
  """

const just_enough_rise_report = """
  READY: no hollows, enough headroom, and no runoff on the guests.
  The poles work at their first heights.

  Anchors (m, N)
  anchor  kind  height  was  pull   east  north   up
  a       wall   3.000       2500   2000   1500   -9
  b       wall   3.000       2500  -2000   1500   -9
  c       wall   3.030       1803  -1000  -1500  -39
  e       wall   3.030         24      0      0  -24
  d       wall   3.030       1803   1000  -1500  -39

  Headroom (m)
  under          lowest  needed  at
  all the cloth   3.000   2.000  a

  Drip points (m, m²)
  at      x      y  height  nodes  area  lands
  a   0.300  0.000   3.000      3  7.20  clear of the guests
  b   4.300  0.000   3.000      2  4.80  clear of the guests

  Cords (m, N)
  from   to  length  tension
  a      b    4.000     2000
  b      c    3.000     1501
  c      e    2.000     1000
  e      d    2.000     1000
  d      a    3.000     1501
  total      14.000

  Nodes (m)
  node      x      y  height  drains to
  a     0.300  0.000   3.000  drip point a
  b     4.300  0.000   3.000  drip point b
  c     4.300  3.000   3.030  drip point b
  e     2.300  3.000   3.030  drip point a
  d     0.300  3.000   3.030  drip point a

  """

test "a panel that rises by exactly `fall` of its breadth is ready" with scenarios {
  with_tool(() => {
    expect run_command("-", input: just_enough_rise)
      == CommandResult { stdout: just_enough_rise_report }
  })
}

const slanted = """
  wall a 0 0 3
  wall b 2 0 3
  wall c 2 3 3.03
  wall d 0 3 3.03
  cord 1 a b c d a
  cord 1 a c
  """

const slanted_report = """
  READY: no hollows, enough headroom, and no runoff on the guests.
  The poles work at their first heights.

  Anchors (m, N)
  anchor  kind  height  was  pull   east  north   up
  a       wall   3.000       3606   2000   3000   10
  b       wall   3.000       1803  -1000   1500    5
  c       wall   3.030       3606  -2000  -3000  -50
  d       wall   3.030       1803   1000  -1500  -25

  Headroom (m)
  under          lowest  needed  at
  all the cloth   3.000   2.000  a

  Drip points (m, m²)
  at      x      y  height  nodes  area  lands
  a   0.000  0.000   3.000      2  3.00  clear of the guests
  b   2.000  0.000   3.000      2  3.00  clear of the guests

  Cords (m, N)
  from   to  length  tension
  a      b    2.000     1000
  b      c    3.000     1501
  c      d    2.000     1000
  d      a    3.000     1501
  a      c    3.606     1803
  total      13.606

  Nodes (m)
  node      x      y  height  drains to
  a     0.000  0.000   3.000  drip point a
  b     2.000  0.000   3.000  drip point b
  c     2.000  3.000   3.030  drip point b
  d     0.000  3.000   3.030  drip point a

  """

test "a roof that slopes by exactly `fall` is ready, with a cord across it at a slant"
    with scenarios {
  with_tool(() => {
    expect run_command("-", input: slanted) == CommandResult { stdout: slanted_report }
  })
}

const at_its_limit = """
  wall a 1.4 0 3
  wall b 4.4 0 3
  wall c 4.4 3 4
  wall d 1.4 3 4
  cord 1 a b c d a
  limit cord 1500 a b
  weight 12
  """

const at_its_limit_report = """
  READY: no hollows, enough headroom, and no runoff on the guests.
  The poles work at their first heights.

  Limits (N)
  limit  on   allowed  greatest  in
  cord   a b     1500      1500  usual

  Anchors (m, N)
  anchor  kind  height  was  pull   east  north    up
  a       wall   3.000       2173   1500   1500   473
  b       wall   3.000       2173  -1500   1500   473
  c       wall   4.000       2186  -1500  -1500  -527
  d       wall   4.000       2186   1500  -1500  -527

  Headroom (m)
  under          lowest  needed  at
  all the cloth   3.000   2.000  a

  Drip points (m, m²)
  at      x      y  height  nodes  area  lands
  a   1.400  0.000   3.000      2  4.50  clear of the guests
  b   4.400  0.000   3.000      2  4.50  clear of the guests

  Cords (m, N)
  from   to  length  tension
  a      b    3.000     1500
  b      c    3.162     1582
  c      d    3.000     1500
  d      a    3.162     1582
  total      12.325

  Nodes (m)
  node      x      y  height  drains to
  a     1.400  0.000   3.000  drip point a
  b     4.400  0.000   3.000  drip point b
  c     4.400  3.000   4.000  drip point b
  d     1.400  3.000   4.000  drip point a

  """

test "a cord of exactly 1500 N prints as 1500, and passes that limit" with scenarios {
  with_tool(() => {
    expect run_command("-", input: at_its_limit) == CommandResult { stdout: at_its_limit_report }
  })
}
