import random
import server/scenarios { CommandResult }
import ./command { ready, refused, run_canopy }
import ./helpers { complaint }
import ./lattice { Lattice }
import ./samples { written }

fn with_span(text: Str, millimetres: Int) -> Text { "{text}\nspan {written(millimetres)}" }

// The length of a step, to the nearest whole number, with no floats.
fn length_of(east: Int, north: Int) -> Int { ((4 * (east * east + north * north)).isqrt() + 1) / 2 }

fn apart(net: Lattice, a: Int, b: Int) -> Int {
  length_of((net.spots[a].x - net.spots[b].x) * 200, (net.spots[a].y - net.spots[b].y) * 200)
}

fn pairs_of(nodes: [Int]) -> List<(Int, Int)> { nodes.flat_map(a => nodes.map(b => (a, b))) }

test "an irregular net is refused just when a panel is wider than `span`, and the widest is named" {
  var rng = random.new(each(0..200))
  net = Lattice(edit rng)
  pairs = net.panels().map(region => pairs_of(net.corners(region)))
  widths = pairs.map(
    some_pairs => some_pairs.map(((a, b)) => apart(net, a, b)).max() else panic("it has corners")
  )
  widest = widths.max() else panic("there's some cloth")
  furthest = pairs.flat_map(of_panel => of_panel.filter(((a, b)) => apart(net, a, b) == widest))
  for span in widths + widths.map(width => width - 1) {
    found = complaint(with_span(net.text(), span))
    expect (found is none) == (widest <= span)
    message = found else continue
    count = widths.count(width => width > span)
    expect message.starts_with(if count == 1 { "1 panel is " } else { "{count} panels are " })
    expect furthest.any(((a, b)) => message.contains(" {written(widest)} m from n{a} to n{b}:"))
  }
}

test "a width is taken to the nearest millimetre, wherever the panel is" {
  var rng = random.new(each(0..200))
  reach = [10_000, 90_000_000][rng.below(2)]
  (x, y) = (rng.between(-reach, reach), rng.between(-reach, reach))

  // The first two are 5929.49998 mm and 6000.50015 mm long.
  steps = [(5929, 77), (5899, 1099), (rng.between(2000, 30_000), rng.between(2000, 30_000))]
  for (east, north) in steps {
    text = """
      wall a {written(x)} {written(y)} 3
      wall b {written(x + east)} {written(y)} 3
      wall c {written(x + east)} {written(y + north)} 9
      cord 1 a b c a
      """
    expect complaint(with_span(text, length_of(east, north))) is none
    expect complaint(with_span(text, length_of(east, north) - 1)) is not none
  }
}

test "a knot is a corner where it's pulled to, and the guy that pulls it may have any length" {
  // The knot settles 30 m north of the middle of a-b.
  text = "wall a 0 0 3\nwall b 2 0 3\nwall hook 1 90 9\nknots k\ncord 1 k a b k hook"
  expect complaint(with_span(text, 30_017)) is none
  expect complaint(with_span(text, 30_016)) is some(message)
    and message.contains("30.017 m from a to k")
}

// With one knot in its middle, this would sag to 2.29 m and pool over the guests.
const one_wide_panel = """
  wall a 0 0 2.4
  wall b 12 0 2.4
  wall c 12 8 2.5
  wall d 0 8 2.5
  cord 1 a b c d a
  seating guests 2 2 10 6

  """

fn too_wide(message: Str) -> CommandResult { refused("{message}: add knots or raise span") }

test "a panel that's too wide to judge is refused, unless `span` is raised" with scenarios {
  expect run_canopy("-", one_wide_panel)
    == too_wide("1 panel is too wide for a span of 6.000 m, and the widest is 14.422 m from b to d")
  expect run_canopy("-", one_wide_panel + "span 15") == ready("wide_panel_within_raised_span")
}

// A panel that's 3.6 m from west to east, with a guy of 9 m.
fn guyed(north: Str) -> Text {
  """
    wall a 0 0 3
    wall b 3.6 0 3
    wall c 3.6 {north} 3.5
    wall d 0 {north} 3.5
    wall peg -6 -6 0
    cord 1 a b c d a
    cord 1 a peg

    """
}

test "exactly `span` is allowed, and so is a longer guy" with scenarios {
  expect run_canopy("-", guyed("4.8")) == ready("panel_at_span_with_longer_guy")
  expect run_canopy("-", guyed("4.802"))
    == too_wide("1 panel is too wide for a span of 6.000 m, and the widest is 6.002 m from b to d")
}
