// A guy carries no runoff away from the guests, and wets none of them itself.
import server/scenarios
import ./command { expect_unready, not_ready, ready, run_canopy }
import ./helpers { faults, shape_of }

// All of the cloth drains along c-d, and none of its edges spills.
const spout = """
  pole c 0 0 3
  wall a -4 4 5
  wall d 0 4 3.2
  wall e 4 4 5
  cord 1 c a d e c d
  seating s -1 -1 1 1

  """

test "a guy cord doesn't carry the runoff away from the seats" {
  guy = each("", "wall peg 0 -3 2.5\ncord 1 c peg")
  shape = shape_of(spout + guy)
  expect shape.ends[..4] == [0, 0, 0, 0] and faults(shape) == (false, false, true)
}

test "water runs down a guy cord to the cloth" {
  expect shape_of(spout + "wall hook 0 -3 4\ncord 1 c hook").ends[4] == 0
}

// A guy runs to a peg that's 0.3 m from the band. The pole has these heights.
fn pegged(heights: Str) -> Text {
  """
    wall a 0 0 3
    wall b 4 0 3
    pole c 4 4 {heights}
    wall d 0 4 3.6
    wall peg 6 6 0
    cord 1 a b c d a
    cord 1 c peg
    seating guests 1 1 3 3
    seating band 6.3 5 8 7

    """
}

test "a peg beside the seats wets nobody" with scenarios {
  expect run_canopy("-", pegged("3.6 4")) == ready("peg_beside_seats_wets_nobody")
}

test "the cloth's runoff still wets the guests, with a peg beside others" with scenarios {
  expect run_canopy("-", pegged("3.6") + "seating door 3 -2 5 -0.3")
    == not_ready("runoff_on_seats_despite_guy")
}

test "a guy over the seats wets nobody, but is too low for them" with scenarios {
  over = pegged("3.6") + "seating aisle 5.5 5.5 6.1 6.1"
  opening = "there's too little headroom.\n"
  expect_unready("-", over, opening, "aisle 0.000 2.400 peg TOO LOW")
  expect_unready("-", over, opening, "peg 6.000 6.000 0.000 1 0.00 no cloth drains here")
}
