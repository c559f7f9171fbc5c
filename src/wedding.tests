// Conditions, which one choice of heights has to get through.
import server/scenarios
import ./command { expect_unready, not_ready, ready, refused, run_canopy }
import ./helpers { canopy_of, wedding_of }
import ./samples { five_days, square, veranda }

test "the usual condition comes first, and the others as they were written" {
  text = square("3", "3", "4", "4") + "condition wet weight 30\ncondition slack tension 300"
  expect wedding_of(text).conditions.map(condition => condition.name) == ["usual", "wet", "slack"]
}

test "a condition has just the shape of a design with its settings" {
  text = square("3", "3 2.5", "3.2", "3.2") + "seating s 1 1 3 3\n"
  settings: List<Text> = ["weight 200", "tension 33.3", "splash 1.5"]
  lines = List.filled_by(3, at => "condition c{at} {settings[at]}\n").join("")
  choice: List<Size> = [0, each(0..2), 0, 0]
  shapes = wedding_of(text + lines).trial(choice).shapes
  expect shapes == ([""] + settings).map(line => canopy_of(text + line).shape(choice))
  expect shapes[0].is_ready() and shapes[1..].any(shape => not shape.is_ready())
}

test "heights are only ready if they are in every condition" {
  text = square("3", "3", "3.2", "3.2") + "seating s 1 1 3 3\n"
  mild = "condition mild weight 11\n"
  harsh = "condition harsh {each("weight 200", "tension 25", "splash 1.5")}\n"
  expect wedding_of(text + mild).first_trial().is_ready()
  expect not wedding_of(text + each(mild + harsh, harsh + mild)).first_trial().is_ready()
}

test "the design's own settings count too" {
  trial =
    wedding_of(square("3", "3", "3.2", "3.2") + "weight 200\ncondition dry weight 1").first_trial()
  expect trial.shapes.map(shape => shape.is_ready()) == [false, true] and not trial.is_ready()
}

test "a drain is there in every condition, and each has its own `splash`" {
  text = square("3", "3", "3", "3") + "weight 20\ndrain k\nseating s 2.6 1 3 3\n"
  shapes =
    wedding_of(text + "condition wet weight 50\ncondition gusty splash 0.7").first_trial().shapes
  expect shapes.map(shape => (shape.would_pool(), shape.wets_guests))
    == [(false, false), (false, false), (false, true)]
}

test "one choice of heights serves every condition" with scenarios {
  expect run_canopy("-", veranda() + five_days) == ready("heights_serve_every_condition")
}

test "--condition picks the tables" with scenarios {
  expect run_canopy("- --condition day-five", veranda() + five_days)
    == ready("tables_for_picked_condition")
}

test "an unknown condition is named, and exits with 2" with scenarios {
  expect run_canopy("- --condition monsoon", veranda() + each("", five_days))
    == refused("there's no condition called monsoon")
}

test "no heights work if none serve all of the conditions" with scenarios {
  text = veranda("3 3.6", "3.3 3") + five_days
  expect run_canopy("-", text) == not_ready("no_heights_serve_every_condition")

  // The tables of a condition that's ready don't make the canopy ready.
  picked = run_canopy("- --condition downpour", text)
  expect picked.exit_code == 1
    and picked.stdout.lines()[..2]
      == not_ready("no_heights_serve_every_condition").stdout.lines()[..2]
  expect picked.stdout.lines()[2] == "The tables are for downpour."
}

test "headroom that's lacking is negative, and is rounded down" with scenarios {
  // The knot sags to 2.973333 m as usual, and to 2.946667 m when it's wet.
  text = square("3", "3", "3", "3") + "clearance 2.947\ncondition wet weight 20"
  opening = "water would pool; there's too little headroom.\n"
  expect_unready("-", text, opening, "usual 0.026 water would pool")
  expect_unready("-", text, opening, "wet -0.001 water would pool; there's too little headroom")
}

test "the verdict names the faults of all conditions, and the tables show the first"
    with scenarios {
  lines = """
    limit cord 6764 se ne nw
    condition gusty splash 1.8
    condition fresh tension 650
    condition downpour weight 40
    limit lift 0 nw
    """
  expect run_canopy("- --tries 1", veranda() + lines) == not_ready("faults_of_all_conditions")
}
