// How hooks change the shares of a panel's weight.
import random
import server/scenarios
import ./canopy { Canopy }
import ./command { not_ready, ready, run_canopy }
import ./design { Height }
import ./helpers { canopy_of, plan_of }
import ./lattice { Lattice }
import ./samples { written }

test "an anchor is a hook if the outline turns by less than 30 degrees there, in or out" {
  // The edge turns by 29.97 degrees at h if that's 0.803 m out of line, and by 30.004 at 0.804.
  (offset, sign) = (each("0", "0.803", "0.804"), each("", "-"))
  plan = plan_of("""
    wall a 0 0 3
    pole h 3 {sign}{offset} 3
    wall b 6 0 3
    wall top 3 9 3
    knots k
    cord 1 k a h b k top
    """)
  whole = plan.panels[0].outline(plan.points).signed_area()
  (knot, anchor) = if offset == "0.804" { (1.0 / 4.0, 1.0 / 4.0) } else { (1.0 / 3.0, 2.0 / 9.0) }
  for node, share in [anchor, anchor, anchor, 0.0, knot] {
    expect plan.areas[node].is_near(whole * share, 1e-12)
  }
}

test "an anchor beside a knot isn't a hook, though the edge is straight" {
  plan = plan_of("""
    wall a 0 0 3
    wall h 1 0 3
    wall b 5 0 3
    wall c 0 4 3
    knots k
    cord 1 a h k b c a
    """)
  expect plan.areas.all(area => area.is_near(2.0, 1e-12))
}

test "a round panel of nothing but hooks is shared equally" {
  var text = ""
  for at in 0..24 {
    angle = F64(at * 15).to_radians()
    text.add("wall p{at} {(angle.cos() * 2.0).to_fixed(3)} {(angle.sin() * 2.0).to_fixed(3)} 3\n")
    text.add("cord 1 p{at} p{(at + 1) % 24}\n")
  }

  expect plan_of(text).areas.all(area => area.is_near(0.5176, 1e-3))
}

test "whatever hooks an irregular net has, all of its cloth is shared out" {
  var rng = random.new(each(0..300))
  model = Lattice(edit rng)
  plan = plan_of(model.text(knots: model.draw_knots(edit rng))) catch _ { return }
  expect plan.areas.sum().is_near(-plan.rim.outline(plan.points).signed_area(), 1e-9)
}

// Where each knot hangs: x and y in metres, and its height in micrometres.
fn knots_of(canopy: Canopy) -> List<(F64, F64, Height)> {
  heights = canopy.first_shape().heights()
  places = List.filled_by(
    heights.size,
    at => (canopy.plan.points[at].x, canopy.plan.points[at].y, heights[at]),
  )
  places[canopy.given.anchors.size..]
}

test "anchors along a straight cord between two anchors move no knot" {
  var compared = 0
  for seed in 0..300 {
    var rng = random.new(seed), heights = List<Int>()
    net = Lattice(edit rng)
    for _ in net.spots { heights.push(rng.between(300, 400) * 10) }
    knots = net.draw_knots(edit rng)
    var text = net.text(heights, knots) + "span 8\nweight 40\n"

    // A knot may be pulled onto a cord, and then there's no canopy.
    bare = canopy_of(text) catch _ { continue }
    for (from, to) in net.cords {
      if knots.has(from) or knots.has(to) { continue }
      (a, b) = (net.spots[from], net.spots[to])
      var through = ""
      for tenths in rng.sample([1, 2, 3, 5, 8, 9], rng.below(4)).sorted() {
        place = [(a.x * 200, b.x * 200), (a.y * 200, b.y * 200), (heights[from], heights[to])].map(
          ((start, end)) => written(start + (end - start) * tenths / 10)
        )
        name = "h{from}_{to}_{tenths}"
        text.add("{["wall", "pole"][rng.below(2)]} {name} {place.join(" ")}\n")
        through.add(" {name}")
      }

      text = text.replace("cord 1 n{from} n{to}\n", "cord 1 n{from}{through} n{to}\n")
    }

    expect knots_of(canopy_of(text)) == knots_of(bare)
    compared += knots.size
  }

  expect compared >= 300
}

test "hooks along the walls don't hide a hollow" with scenarios {
  text = """
    wall a 0 0 3
    wall a1 2 0 3
    wall b 4 0 3
    wall b1 4 2 3.17
    wall c 4 4 3.34
    wall c1 2 4 3.34
    wall d 0 4 3.34
    wall d1 0 2 3.17
    knots m
    cord 1 a a1 b b1 c c1 d d1 a
    cord 1 a m c
    cord 1 b m d
    weight 40
    tension 300
    """
  expect run_canopy("-", text) == not_ready("hooks_hide_no_hollow")
}

test "anchors where a wall bends a little are hooks, and one where it bends more isn't"
    with scenarios {
  text = """
    wall a 0 0 3
    wall a1 1.9 -0.41 3.02
    wall b 4 0 3.13
    wall b1 4.63 2.1 3.5
    wall c 4 4 4
    wall c1 2.7 3.98 3.97
    wall c2 1.2 4.01 3.93
    wall d 0 4 3.9
    knots m
    cord 1 a a1 b b1 c c1 c2 d a
    cord 1 a m c
    cord 1 b m d
    weight 40
    tension 300
    """
  expect run_canopy("-", text) == ready("hooks_on_bending_walls")
}
