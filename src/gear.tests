// Limits on anchors and cords. exact.tests draws tensions that are just at theirs.
import server/scenarios
import ./command { not_ready, ready, refused, run_canopy }
import ./helpers { canopy_of, shape_of }
import ./samples { five_days, square, veranda }

// The pull on sw is (600, 600, 450), which is 960.47 N, and the pull on ne is the opposite. The
// cord from se to ne has just 500 N, and the one from sw to k has 320.16 N.
fn exceeded(lines: Str) -> Size {
  text = square("3", "3", "6", "6") + "weight 0\ntension 100\n"
  shape_of(text + lines).limits_exceeded
}

test "a limit that equals the printed figure passes, and a newton less doesn't" {
  (kind, figure, on) = each(
    ("pull", 960, "sw"),
    ("pull", 960, "ne"),
    ("lift", 450, "sw"),
    ("cord", 500, "se ne"),
    ("cord", 500, "ne se"),
    ("cord", 321, "sw k"),
  )
  expect exceeded("limit {kind} {figure} {on}") == 0
  expect exceeded("limit {kind} {figure - 1} {on}") == 1
}

test "a downward pull passes any limit on lift" { expect exceeded("limit lift 0 ne nw") == 0 }

test "each anchor and cord counts once for each limit that it's over" {
  expect exceeded("limit pull 0 sw ne\nlimit lift 0 sw ne\nlimit cord 450 sw se ne nw sw") == 5
}

test "half a newton of lift rounds up" {
  // The one cord that rises from `a` pulls it up by 0.499 N or 0.5 N.
  top = each("3.499", "3.5")
  shape = shape_of("""
    wall a 0 0 3
    wall b 4 0 3
    wall c 0 4 {top}
    cord 1 a b c a
    tension 1
    weight 0
    limit lift 0 a
    """)
  expect shape.is_ready() == (top == "3.499")
}

test "a cord of exactly 1500 N prints as 1500, and passes that limit" with scenarios {
  text = """
    wall a 1.4 0 3
    wall b 4.4 0 3
    wall c 4.4 3 4
    wall d 1.4 3 4
    cord 1 a b c d a
    limit cord 1500 a b
    weight 12
    """
  expect run_canopy("-", text) == ready("tension_exactly_at_limit")
}

test "a taut cord that's exactly at its limit passes, far from the origin" {
  shape = shape_of("""
    wall a 99000.2 0 3
    wall b 99000.6 0 3
    wall c 99000.2 3 4
    cord 500 a b
    cord 1 b c a
    limit cord 100000 a b
    """)
  expect shape.limits_exceeded == 0
}

test "a cord between knots that's exactly at its limit passes" {
  // The guy is 5 m long, in three equal parts, and its knots' heights aren't whole micrometres.
  expect exceeded("wall peg -4 0 6\nknots p q\ncord 3 sw p q peg\nlimit cord 500 sw p q peg") == 0
  expect exceeded("wall peg -3 0 7\nknots p q\ncord 3 sw p q peg\nlimit cord 500 sw p q peg") == 0
}

test "an excess of a millionth of a newton counts, and a smaller one doesn't" {
  // The cord has 1000.000001 N for each metre, so 1 m has a millionth too much, and 0.999 m less.
  (length, limit, over) = each(("1", 1000, 1), ("0.999", 999, 0))
  shape = shape_of("""
    wall a 0 0 3
    wall b {length} 0 3
    wall c 0 3 4
    cord 1.001 a b c a
    tension 999.001
    limit cord {limit} a b
    """)
  expect shape.limits_exceeded == over
}

test "the slightest tension is a newton, and so is over a limit of 0" {
  canopy = canopy_of("""
    wall a 0 0 3
    wall b 0.5 0 3
    wall c 0 3 4
    cord 0.001 a b c a
    tension 0.001
    limit cord 0 a b
    """)
  shape = canopy.first_shape()
  expect forces.measure(canopy, shape.elevation).figure(:cord, 0) == 1.0
    and shape.limits_exceeded == 1
}

test "the slightest tension prints as 1, and a downward lift as negative" with scenarios {
  text = """
    wall a 0 0 3
    wall b 0.5 0 3
    wall c 0 3 3.001
    cord 0.001 a b
    cord 1 b c a
    tension 0.001
    fall 0
    limit cord 0 b a
    limit lift 0 c
    """
  expect run_canopy("-", text) == not_ready("slightest_tension_over_limit_of_0")
}

test "the poles are changed to keep within the limits, and an equal figure passes" with scenarios {
  limits = "limit lift 0 sw\nlimit lift 1246 se\nlimit pull 9000 nw ne\n"
  expect run_canopy("-", veranda() + limits) == ready("pole_changed_for_limits")
}

test "limits hold in every condition" with scenarios {
  limits = "limit pull 8300 ne\nlimit lift 700 se\nlimit lift 1850 sw\n"
  expect run_canopy("-", veranda() + five_days + limits) == ready("limits_hold_in_every_condition")
}

test "a limit on two nodes that no cord joins exits with 2" with scenarios {
  expect run_canopy("-", veranda() + "limit cord 5000 nw a se\n")
    == refused("line 11: no cord joins a and se")
}
