// Twisted panels of many shapes, set against a sheet of taut, weightless cloth. The sheet is a fine
// grid, each point of which settles at the mean of its four neighbours. It shares no code with the
// program, and knows nothing of corners.
import random
import ./canopy { Shape }
import ./geometry { Link }
import ./helpers { shape_of }
import ./samples { written }

// In metres, and counterclockwise. Each side runs along the grid or its diagonals.
const outlines: List<List<(Int, Int)>> = [
  [(0, 0), (4, 0), (2, 2)],
  [(0, 0), (4, 0), (4, 3), (0, 3)],
  [(0, 0), (4, 0), (3, 1), (1, 1)],
  [(0, 0), (4, 0), (4, 2), (2, 4), (0, 2)],
  [(0, 0), (4, 0), (4, 4), (2, 2), (0, 4)],
  [(0, 0), (4, 0), (4, 2), (2, 2), (2, 4), (0, 4)],
  [(1, 0), (3, 0), (4, 1), (4, 3), (3, 4), (1, 4), (0, 3), (0, 1)],
  [(0, 0), (4, 0), (4, 4), (3, 4), (3, 1), (1, 1), (1, 4), (0, 4)],
]

const steps_in_metre = 8
const grid_size = 4 * steps_in_metre + 1

data Pole { x: Int, y: Int, millimetres: Int }

// From south to north, the panel is `squeeze` times narrower than its poles and its grid say.
data Panel { poles: List<Pole>, squeeze: F64 = 1.0 }

fn Panel.place(self, x: F64, y: F64) -> Text { "{x.to_fixed(3)} {(y / @squeeze).to_fixed(3)}" }

// A point of the grid on one of the panel's sides, and the step from it into the panel.
data Stitch { side: Int, x: Int, y: Int, inward: (Int, Int), height: F64, is_corner: Bool }

fn Panel.stitches(self) -> List<Stitch> {
  var stitches = List<Stitch>()
  for side, from in @poles {
    to = @poles[(side + 1) % @poles.size]
    (east, north) = ((to.x - from.x).sign(), (to.y - from.y).sign())
    count = max((to.x - from.x).abs(), (to.y - from.y).abs()) * steps_in_metre
    for step in 0..count {
      stitches.push(Stitch {
        side,
        x: from.x * steps_in_metre + east * step,
        y: from.y * steps_in_metre + north * step,
        inward: (-north, east),
        height: F64(from.millimetres * (count - step) + to.millimetres * step) / F64(count * 1000),
        is_corner: step == 0,
      })
    }
  }

  stitches
}

// The height of each point of the grid that's on the panel, and which of them aren't on its sides.
data Sheet { heights: List<F64>, inside: List<Int>, squeeze: F64 }

fn Sheet.new(panel: Panel) -> Sheet {
  var heights = List.filled(grid_size * grid_size, 3.0), seen = Set<Int>()
  stitches = panel.stitches()
  for stitch in stitches {
    heights[stitch.y * grid_size + stitch.x] = stitch.height
    seen.add(stitch.y * grid_size + stitch.x)
  }

  // The inside is all that can be reached from beside the first side.
  first = stitches[steps_in_metre / 2]
  var inside: List<Int> = [(first.y + first.inward.1) * grid_size + first.x + first.inward.0]
  var done = 0
  seen.add(inside[0])
  while done < inside.size {
    at = inside[done]
    done += 1
    for next in [at - 1, at + 1, at - grid_size, at + grid_size] {
      if not seen.has(next) { inside.push(next) }
      seen.add(next)
    }
  }

  // Nearer neighbours count for more, and overshooting the mean makes it settle sooner.
  near = panel.squeeze.powi(2)
  for _ in 0..150 {
    for at in inside {
      sum = heights[at - 1]
        + heights[at + 1]
        + near * (heights[at - grid_size] + heights[at + grid_size])
      heights[at] += 1.8 * (sum / (2.0 + 2.0 * near) - heights[at])
    }
  }

  Sheet { heights, inside, squeeze: panel.squeeze }
}

// How steeply the sheet climbs away from the side.
fn Sheet.climb(self, stitch: Stitch) -> F64 {
  (east, north) = stitch.inward
  rise = @heights[(stitch.y + north) * grid_size + stitch.x + east] - stitch.height
  rise * F64(steps_in_metre) / F64(east).hypot(F64(north) / @squeeze)
}

// How steep the sheet is at each point inside it.
fn Sheet.slopes(self) -> List<F64> {
  @inside.map(at => {
    east = @heights[at + 1] - @heights[at - 1]
    north = @heights[at + grid_size] - @heights[at - grid_size]
    east.hypot(north * @squeeze) * F64(steps_in_metre) / 2.0
  })
}

// A tilted outline with some more poles along its sides. A few of the poles are out of the plane.
fn draw(edit rng: random.Rng, is_gentle: Bool = false) -> Panel {
  outline = outlines[rng.below(outlines.size)]
  tilt = if is_gentle { [0, 1, 10][rng.below(3)] } else { 40 }
  (east, north) = (rng.between(-3, 3) * tilt, rng.between(-3, 3) * tilt)
  roughness = (if is_gentle { [15, 30, 100] } else { [20, 200, 2000] })[rng.below(3)]
  var poles = List<Pole>()
  for at, from in outline {
    to = outline[(at + 1) % outline.size]
    for step in 0..max((to.0 - from.0).abs(), (to.1 - from.1).abs()) {
      if step > 0 and rng.below(6) > 0 { continue }
      (x, y) = (from.0 + (to.0 - from.0).sign() * step, from.1 + (to.1 - from.1).sign() * step)
      bump = if rng.below(4) == 0 { rng.between(-roughness, roughness) } else { 0 }
      poles.push(Pole { x, y, millimetres: 4000 + east * x + north * y + bump })
    }
  }

  Panel { poles }
}

fn Panel.shape(self, extra: Str = "") -> Shape {
  var text = ""
  for at, pole in @poles {
    text.add("pole p{at} {@place(F64(pole.x), F64(pole.y))} {written(pole.millimetres)}\n")
    text.add("cord 1 p{at} p{(at + 1) % @poles.size}\n")
  }

  shape_of(text + extra)
}

// The place that's this many hundredths of a metre outside a stitch.
fn Panel.beyond(self, stitch: Stitch, hundredths: Int) -> Text {
  x = F64(stitch.x) / F64(steps_in_metre) - F64(stitch.inward.0 * hundredths) / 100.0
  y = F64(stitch.y) / F64(steps_in_metre) - F64(stitch.inward.1 * hundredths) / 100.0
  @place(x, y)
}

fn Panel.wets_seat_under(self, stitch: Stitch) -> Bool {
  (x, y) = (F64(stitch.x) / F64(steps_in_metre), F64(stitch.y) / F64(steps_in_metre))
  corners = [@place(x - 0.01, y - 0.01 * @squeeze), @place(x + 0.01, y + 0.01 * @squeeze)]
  @shape("splash 0\nseating s {corners.join(" ")}").wets_guests
}

// Where the sheet climbs most steeply from a side.
fn Sheet.worst_stitch(self, panel: Panel, side: Int) -> Stitch {
  along = panel.stitches().filter(stitch => stitch.side == side and not stitch.is_corner)
  along.max_by(stitch => @climb(stitch)) else panic("a side is several steps long")
}

// The sheet's slopes are only known to this.
const error: F64 = 1e-4

const seeds = 400

test "wherever the sheet slopes toward an edge, a seat below is wet" {
  var rng = random.new(each(0..seeds))
  panel = draw(edit rng)
  sheet = Sheet(panel)
  for side in 0..panel.poles.size {
    stitch = sheet.worst_stitch(panel, side)
    if sheet.climb(stitch) > error { expect panel.wets_seat_under(stitch) }
  }
}

test "a level cord pools if the sheet doesn't fall from all of it, and its other side rises" {
  var rng = random.new(each(0..seeds))
  drawn = draw(edit rng)
  for side in 0..drawn.poles.size {
    next = (side + 1) % drawn.poles.size
    var panel = copy drawn
    panel.poles[next].millimetres = panel.poles[side].millimetres
    sheet = Sheet(panel)
    if sheet.climb(sheet.worst_stitch(panel, side)) < -0.01 + error { continue }

    along = panel.stitches().filter(stitch => stitch.side == side)
    shape =
      panel.shape("wall w {panel.beyond(along[along.size / 2], 10)} 9\ncord 1 p{side} w p{next}")
    expect shape.level_cords == [Link { from: side, to: next }]
  }
}

// Corners only bound the cloth's slope, so some dry edges are refused.
test "of the edges that the sheet falls away from, 74% are known to be dry" {
  var falling = 0, dry = 0
  for seed in 0..seeds {
    var rng = random.new(seed)
    panel = draw(edit rng)
    sheet = Sheet(panel)
    for side in 0..panel.poles.size {
      stitch = sheet.worst_stitch(panel, side)
      if sheet.climb(stitch) > -0.01 { continue }
      falling += 1
      if not panel.wets_seat_under(stitch) { dry += 1 }
    }
  }

  expect falling > seeds and dry * 100 >= falling * 74
}

test "a panel is level if most of the sheet has under half the fall, and not if all has twice it" {
  var rng = random.new(each(0..seeds))
  panel = draw(edit rng, is_gentle: true)
  slopes = Sheet(panel).slopes()
  is_level = not panel.shape().level_panels.is_empty()
  if slopes.count(slope => slope < 0.005) * 2 > slopes.size { expect is_level }
  if slopes.all(slope => slope > 0.02) { expect not is_level }
}

test "water only leaves a pole if the sheet is lower somewhere beside it" {
  var crossed = 0
  for seed in 0..seeds * 5 {
    var rng = random.new(seed)
    panel = draw(edit rng)
    ends = panel.shape().ends
    for at, pole in panel.poles {
      beside =
        [at + 1, at + panel.poles.size - 1].map(other => panel.poles[other % panel.poles.size])
      if ends[at] == at or beside.any(other => other.millimetres < pole.millimetres) { continue }
      crossed += 1
      sheet = Sheet(panel)
      here = (pole.y * grid_size + pole.x) * steps_in_metre
      expect sheet.inside.any(
        point => [1, grid_size - 1, grid_size, grid_size + 1].has((point - here).abs())
          and sheet.heights[point] < sheet.heights[here]
      )
    }
  }

  expect crossed >= 50
}

// Each of these has corners that are in line with its first side, or behind it.
const awkward_outlines: List<List<(Int, Int)>> = [
  [(0, 0), (2, 0), (4, 0), (0, 4)],
  [(0, 0), (3, 0), (4, 0), (0, 4)],
  [(1, 0), (3, 0), (4, 0), (2, 2), (0, 0)],
  [(0, 1), (2, 1), (3, 0), (4, 0), (0, 4)],
  [(0, 1), (2, 1), (3, 0), (3, 1), (0, 4)],
  [(2, 1), (4, 1), (4, 4), (0, 0), (1, 0)],
]

test "however narrow a panel is, a side is only dry, or drained, if the sheet falls from it" {
  var dry = 0, drained = 0
  for seed in 0..seeds * 2 {
    var rng = random.new(seed), poles = List<Pole>()
    outline = awkward_outlines[rng.below(awkward_outlines.size)]

    // The first side is level. The cloth falls to the north of it, and the other corners stand
    // above that plane by up to a metre.
    for at, (x, y) in outline {
      north = y - outline[0].1
      lift = if at < 2 or north > 0 { 0 } else { rng.between(0, [1, 100, 1000][rng.below(3)]) }
      poles.push(Pole { x, y, millimetres: 4000 - 100 * north + lift })
    }

    panel = Panel { poles, squeeze: [1.0, 4.0, 10.0][rng.below(3)] }
    sheet = Sheet(panel)
    stitch = sheet.worst_stitch(panel, 0)
    if not panel.wets_seat_under(stitch) {
      dry += 1
      expect sheet.climb(stitch) <= error
    }

    wall = panel.beyond(panel.stitches()[steps_in_metre], 10)
    if panel.shape("wall w {wall} 9\ncord 1 p0 w p1").level_cords.is_empty() {
      drained += 1
      expect sheet.climb(stitch) <= -0.01 + error
    }
  }

  expect dry >= 100 and drained >= 100
}
