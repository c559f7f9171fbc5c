// What drains do to the verdict and the report. A drain's part in each step, such as the trace or
// the search, is tested with that step.
import server/scenarios
import ./command { expect_unready, not_ready, ready, refused, run_canopy }
import ./helpers { faults, shape_of }
import ./samples { grid, is_edge, square, veranda }

test "a drain wets seats that are closer than `splash`, whether it's low or on a peak" {
  middle = each("2.5", "4")
  text = square("3", "3", "3", "3").replace("knots k", "pole k 2 2 {middle}") + "drain k\n"
  expect shape_of(text + "seating s 2.5 1 3 3").is_ready()
  expect faults(shape_of(text + "seating s 2.499 1 3 3")) == (false, false, true)
  expect faults(shape_of(text + "seating s 1 1 3 3\nsplash 0")) == (false, false, true)
}

test "a level panel pools, though it has a drain at each corner" {
  text = grid(4, (x, y) => if is_edge(4, x, y) { "4" } else { "3" })
  shape = shape_of(text + "drain n1_1 n1_2 n2_1 n2_2")
  expect shape.level_panels.size == 1 and not shape.has_hollow and not shape.is_ready()
}

test "cloth that sags too gently toward a drain still pools" {
  // At 10 N for each square metre, the cords to k fall by 0.94%.
  weight = each(10, 11)
  shape = shape_of(square("3", "3", "3", "3") + "drain k\nweight {weight}")
  expect not shape.has_hollow and shape.is_ready() == (weight == 11)
}

// The cloth is tied down over a tank. This has nine lines.
const over_tank = """
  wall nw 0 4.1 3.4
  wall ne 5.2 4.3 3.5
  wall sw 0 0 3.3
  wall se 5 0 3.6
  pole tank 1.3 2.1 2.6
  cord 2 nw ne se sw nw
  cord 1 nw tank ne
  cord 1 sw tank se
  seating guests 3 1.2 4.4 3

  """

test "a drain that can't be used exits with 2" with scenarios {
  (input, message) = each(
    (
      over_tank.replace(" se", " gate") + "drain gate\n",
      "gate is on the rim, so it can't have a drain",
    ),
    (over_tank + "drain well\n", "line 10: there's no node called well"),
    (over_tank + "drain tank\ndrain tank\n", "line 11: there's already a drain at tank"),
  )
  expect run_canopy("-", input) == refused(message)
}

test "a drain empties a low spot" with scenarios {
  expect run_canopy("-", over_tank + "drain tank\n") == ready("drain_empties_low_spot")
}

test "a drain over the seats wets the guests" with scenarios {
  expect_unready(
    "-",
    over_tank + "drain tank\nseating band 1 2 2 3",
    "runoff lands on the guests.\nNone of the available pole heights work.",
    "tank 1.300 2.100 2.600 5 21.41 ON band",
  )
}

test "a drain on a slope takes the water that gets to it, and no more" with scenarios {
  sloping = """
    drain a
    wall nw 0 4.1 3.9
    wall ne 5.2 4.3 4.3
    wall sw 0 0 2.5
    wall se 5 0 3.9
    knots a b
    cord 2 nw ne se sw nw
    cord 1 nw a b ne
    cord 1.1 sw a
    cord 1 se b

    """
  expect run_canopy("-", sloping) == ready("drain_on_slope_takes_only_its_water")
}

test "a drain gets the first heights through a downpour" with scenarios {
  unseated = veranda().replace("seating guests 1.5 0.8 3.5 3\n", "")
  expect run_canopy("- --condition downpour", unseated + "condition downpour weight 50\ndrain a\n")
    == ready("drain_copes_with_downpour")
}

// The cloth is tied down at a and b, which are nearly level.
const gutter = """
  wall nw 0 4.1 3.4
  wall ne 5.2 4.3 3.5
  wall sw 0 0 3.3
  wall se 5 0 3.6
  pole a 1.4 2.1 2.71
  pole b 3.7 2.2 2.7
  cord 2 nw ne se sw nw
  cord 1 nw a b ne
  cord 1 sw a
  cord 1 se b

  """

test "a level cord holds water, even between two drains" with scenarios {
  expect run_canopy("-", gutter + "drain a\ndrain b\n") == not_ready("level_cord_between_drains")
}

test "a hollow is as deep as the way to a drain" with scenarios {
  expect run_canopy("-", gutter + "drain a\n") == not_ready("hollow_fills_up_to_drain")
}
