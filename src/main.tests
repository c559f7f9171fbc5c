// These tests run the real main on a simulated machine.
import server/scenarios { CommandResult }
import ./command { expect_unready, not_ready, ready, refused, run_canopy }
import ./helpers { wedding_of }
import ./samples { square, valley }

const courtyard: [u8] = embed "../examples/courtyard.canopy"

const small = """
  pole sw 0 0 3 4
  pole se 4 0 3 4
  wall ne 4 4 3
  wall nw 0 4 3
  knots k
  cord 1 sw se ne nw sw
  cord 1 sw k ne
  cord 1 se k nw
  seating family 1 -1 3 3
  """

test "the whole report for a small canopy" with scenarios {
  expect run_canopy("design", small) == ready("one_pole_raised")
  expect run_canopy("-", small) == ready("one_pole_raised")
}

test "each fault is named, and exits with 1" with scenarios {
  expect_unready(
    "design --tries 1",
    small,
    "water would pool.\nOnly the poles' first heights were tried.",
    "k 2.000 2.000 2.973 1 5.33 0.027",
  )
  expect_unready(
    "-",
    "wall a 0 0 3\nwall b 4 0 3\nwall c 0 4 3\ncord 1 a b c a",
    "water would pool.",
    "c a b 8.00",
  )
  expect_unready(
    "-",
    valley(["4", "4", "3", "3", "4", "4"]) + "seating s 1 2 7 8",
    "water would pool.",
    "c d",
  )
  expect_unready(
    "-",
    square("3", "3", "4", "4") + "seating s 1 -1 3 3",
    "runoff lands on the guests.\nNone of the available pole heights work.",
    "se 4.000 0.000 3.000 2 5.33 ON s",
  )
  expect_unready(
    "- --tries 3",
    small + "\nheadroom 3.5",
    "there's too little headroom.\nThis is the nearest miss in 3 tries",
    "family 3.000 3.500 se TOO LOW",
  )
}

test "it only says that no heights work once it has tried them all" with scenarios {
  hopeless = small + "\nheadroom 3.5"
  expect run_canopy("- --tries 4", hopeless).stdout.contains("None of the available")
  for tries in 1..4 {
    expect not run_canopy("- --tries {tries}", hopeless).stdout.contains("None of")
  }
}

test "a design that can't be used exits with 2" with scenarios {
  expect run_canopy("design", "knots a\ncord 1 a b\n")
    == refused("line 2: there's no node called b")
  expect run_canopy("x", small) == refused("\"x\": no such file or folder")
  expect run_canopy("", small).exit_code == 2
  expect run_canopy("design --tries 0", small).exit_code == 2
}

test "the courtyard is ready once its mast and south pole are raised" {
  event = wedding_of(courtyard.utf8_lossy())
  expect event.first_trial().shapes[0].has_hollow
  trial = search.adjust(event, search.usual_tries(event)).trial
  expect trial.is_ready() and trial.choice == [0, 0, 0, 0, 0, 0, 1, 0, 2, 0]
}

test "the courtyard needs other heights if its cords get very slack" {
  event = wedding_of(courtyard.utf8_lossy() + "condition slack tension 100")
  for_usual = event.trial([0, 0, 0, 0, 0, 0, 1, 0, 2, 0])
  expect for_usual.shapes.map(shape => shape.would_pool()) == [false, true]
  expect search.adjust(event, search.usual_tries(event)).trial.is_ready()
}

table OddWord | text: Str {
  nothing     | ""
  zero        | "0"
  tiny        | "0.001"
  huge        | "100000"
  far_back    | "-100000"
  knot        | "k"
  corner      | "sw"
}

test "a design with odd words in it gets a report or a complaint" (changes: List<(u8, OddWord)>) {
  extra = each(
    "",
    "condition c tension 300 weight 30\nlimit pull 4400 sw\nlimit cord 1500 sw k",
    "drain k",
  )
  var words: List<Text> = "{small}\ntension 500\nweight 10\nfall 1\n{extra}".replace("\n", " \n ")
    .split(' ')
    .map(word => word)
  for (at, word) in changes.first_items(4) { words[Int(at) % words.size] = word.text }
  var given = design_file.parse(words.join(" ")) catch _ { return }
  given.settings.span = Int.max_value()  // Even the furthest corner then gets a report.
  event = Wedding(given) catch _ { return }
  outcome = search.adjust(event, 10) catch _ { return }
  expect report.write(event, outcome).starts_with("READY") == outcome.trial.is_ready()
}

// With one knot in its middle, this would sag to 2.29 m and pool over the guests.
const wide = """
  wall a 0 0 2.4
  wall b 12 0 2.4
  wall c 12 8 2.5
  wall d 0 8 2.5
  cord 1 a b c d a
  seating guests 2 2 10 6

  """

fn refusal(message: Str) -> CommandResult { refused("{message}: add knots or raise span") }

test "a panel that's too wide to judge is refused, unless `span` is raised" with scenarios {
  expect run_canopy("-", wide)
    == refusal("1 panel is too wide for a span of 6.000 m, and the widest is 14.422 m from b to d")
  expect run_canopy("-", wide + "span 15") == ready("wide_panel_within_raised_span")
}

// A panel that's 3.6 m from west to east, with a guy of 9 m.
fn guyed(north: Str) -> Text {
  """
    wall a 0 0 3
    wall b 3.6 0 3
    wall c 3.6 {north} 3.5
    wall d 0 {north} 3.5
    wall peg -6 -6 0
    cord 1 a b c d a
    cord 1 a peg

    """
}

test "exactly `span` is allowed, and so is a longer guy" with scenarios {
  expect run_canopy("-", guyed("4.8")) == ready("panel_at_span_with_longer_guy")
  expect run_canopy("-", guyed("4.802"))
    == refusal("1 panel is too wide for a span of 6.000 m, and the widest is 6.002 m from b to d")
}

// A guy runs to a peg that's 0.3 m from the band. The pole has these heights.
fn pegged(heights: Str) -> Text {
  """
    wall a 0 0 3
    wall b 4 0 3
    pole c 4 4 {heights}
    wall d 0 4 3.6
    wall peg 6 6 0
    cord 1 a b c d a
    cord 1 c peg
    seating guests 1 1 3 3
    seating band 6.3 5 8 7

    """
}

test "a peg beside the seats wets nobody" with scenarios {
  expect run_canopy("-", pegged("3.6 4")) == ready("peg_beside_seats_wets_nobody")
}

test "the cloth's runoff still wets the guests, with a peg beside others" with scenarios {
  expect run_canopy("-", pegged("3.6") + "seating door 3 -2 5 -0.3")
    == not_ready("runoff_on_seats_despite_guy")
}

test "a guy over the seats wets nobody, but is too low for them" with scenarios {
  over = pegged("3.6") + "seating aisle 5.5 5.5 6.1 6.1"
  opening = "there's too little headroom.\n"
  expect_unready("-", over, opening, "aisle 0.000 2.400 peg TOO LOW")
  expect_unready("-", over, opening, "peg 6.000 6.000 0.000 1 0.00 no cloth drains here")
}

// Two hooks and two poles, which have these heights.
fn veranda(sw: Str = "3.1 2.6 2.5", se: Str = "3.4 2.7 2.9") -> Text {
  """
    wall nw 0 4.1 3.4
    wall ne 5.2 4.3 3.4
    pole sw 0 0 {sw}
    pole se 5 0 {se}
    knots a b
    cord 2 nw ne se sw nw
    cord 1 nw a b ne
    cord 1.1 sw a
    cord 1 se b
    seating guests 1.5 0.8 3.5 3

    """
}

const five_days = "condition downpour weight 40\ncondition day-five weight 30 tension 300\n"

test "one choice of heights serves every condition" with scenarios {
  expect run_canopy("-", veranda() + five_days) == ready("heights_serve_every_condition")
}

test "--condition picks the tables" with scenarios {
  expect run_canopy("- --condition day-five", veranda() + five_days)
    == ready("tables_for_picked_condition")
  expect run_canopy("design --condition usual", small) == ready("one_pole_raised")
}

test "an unknown condition is named, and exits with 2" with scenarios {
  expect run_canopy("- --condition monsoon", veranda() + each("", five_days))
    == refused("there's no condition called monsoon")
}

test "no heights work if none serve all of the conditions" with scenarios {
  text = veranda("3 3.6", "3.3 3") + five_days
  expect run_canopy("-", text) == not_ready("no_heights_serve_every_condition")

  // The tables of a condition that's ready don't make the canopy ready.
  picked = run_canopy("- --condition downpour", text)
  expect picked.exit_code == 1
    and picked.stdout.lines()[..2]
      == not_ready("no_heights_serve_every_condition").stdout.lines()[..2]
  expect picked.stdout.lines()[2] == "The tables are for downpour."
}

test "headroom that's lacking is negative, and is rounded down" with scenarios {
  // The knot sags to 2.973333 m as usual, and to 2.946667 m when it's wet.
  text = square("3", "3", "3", "3") + "clearance 2.947\ncondition wet weight 20"
  opening = "water would pool; there's too little headroom.\n"
  expect_unready("-", text, opening, "usual 0.026 water would pool")
  expect_unready("-", text, opening, "wet -0.001 water would pool; there's too little headroom")
}

test "a limit on two nodes that no cord joins exits with 2" with scenarios {
  expect run_canopy("-", veranda() + "limit cord 5000 nw a se\n")
    == refused("line 11: no cord joins a and se")
}

test "the poles are changed to keep within the limits, and an equal figure passes" with scenarios {
  limits = "limit lift 0 sw\nlimit lift 1246 se\nlimit pull 9000 nw ne\n"
  expect run_canopy("-", veranda() + limits) == ready("pole_changed_for_limits")
}

test "the verdict names the faults of all conditions, and the tables show the first"
    with scenarios {
  lines = """
    limit cord 6764 se ne nw
    condition gusty splash 1.8
    condition fresh tension 650
    condition downpour weight 40
    limit lift 0 nw
    """
  expect run_canopy("- --tries 1", veranda() + lines) == not_ready("faults_of_all_conditions")
}

test "limits hold in every condition" with scenarios {
  limits = "limit pull 8300 ne\nlimit lift 700 se\nlimit lift 1850 sw\n"
  expect run_canopy("-", veranda() + five_days + limits) == ready("limits_hold_in_every_condition")
}

// The cloth is tied down over a tank. This has nine lines.
const over_tank = """
  wall nw 0 4.1 3.4
  wall ne 5.2 4.3 3.5
  wall sw 0 0 3.3
  wall se 5 0 3.6
  pole tank 1.3 2.1 2.6
  cord 2 nw ne se sw nw
  cord 1 nw tank ne
  cord 1 sw tank se
  seating guests 3 1.2 4.4 3

  """

test "a drain that can't be used exits with 2" with scenarios {
  (input, message) = each(
    (
      over_tank.replace(" se", " gate") + "drain gate\n",
      "gate is on the rim, so it can't have a drain",
    ),
    (over_tank + "drain well\n", "line 10: there's no node called well"),
    (over_tank + "drain tank\ndrain tank\n", "line 11: there's already a drain at tank"),
  )
  expect run_canopy("-", input) == refused(message)
}

test "a drain empties a low spot" with scenarios {
  expect run_canopy("-", over_tank + "drain tank\n") == ready("drain_empties_low_spot")
}

test "a drain over the seats wets the guests" with scenarios {
  expect_unready(
    "-",
    over_tank + "drain tank\nseating band 1 2 2 3",
    "runoff lands on the guests.\nNone of the available pole heights work.",
    "tank 1.300 2.100 2.600 5 21.41 ON band",
  )
}

test "a drain on a slope takes the water that gets to it, and no more" with scenarios {
  sloping = """
    drain a
    wall nw 0 4.1 3.9
    wall ne 5.2 4.3 4.3
    wall sw 0 0 2.5
    wall se 5 0 3.9
    knots a b
    cord 2 nw ne se sw nw
    cord 1 nw a b ne
    cord 1.1 sw a
    cord 1 se b

    """
  expect run_canopy("-", sloping) == ready("drain_on_slope_takes_only_its_water")
}

test "a drain gets the first heights through a downpour" with scenarios {
  unseated = veranda().replace("seating guests 1.5 0.8 3.5 3\n", "")
  expect run_canopy("- --condition downpour", unseated + "condition downpour weight 50\ndrain a\n")
    == ready("drain_copes_with_downpour")
}

// The cloth is tied down at a and b, which are nearly level.
const gutter = """
  wall nw 0 4.1 3.4
  wall ne 5.2 4.3 3.5
  wall sw 0 0 3.3
  wall se 5 0 3.6
  pole a 1.4 2.1 2.71
  pole b 3.7 2.2 2.7
  cord 2 nw ne se sw nw
  cord 1 nw a b ne
  cord 1 sw a
  cord 1 se b

  """

test "a level cord holds water, even between two drains" with scenarios {
  expect run_canopy("-", gutter + "drain a\ndrain b\n") == not_ready("level_cord_between_drains")
}

test "a hollow is as deep as the way to a drain" with scenarios {
  expect run_canopy("-", gutter + "drain a\n") == not_ready("hollow_fills_up_to_drain")
}

test "a cord of exactly 1500 N prints as 1500, and passes that limit" with scenarios {
  text = """
    wall a 1.4 0 3
    wall b 4.4 0 3
    wall c 4.4 3 4
    wall d 1.4 3 4
    cord 1 a b c d a
    limit cord 1500 a b
    weight 12
    """
  expect run_canopy("-", text) == ready("tension_exactly_at_limit")
}
