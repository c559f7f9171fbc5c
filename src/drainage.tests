import ./helpers { canopy_of }
import ./samples { grid, square }

fn trace_design(text: Str, heights: [Height]) -> List<Size> {
  canopy = canopy_of(text)
  trace(canopy.plan, canopy.junctions, heights)
}

// The heights are those of sw, se, ne, nw and the middle, in millimetres.
fn trace_square(millimetres: [Int], settings: Str = "") -> List<Size> {
  trace_design(square("3", "3", "3", "3") + settings, millimetres.map(mm => Height(mm * 1000)))
}

test "a bowl gathers all the water" {
  expect trace_square([3000, 3000, 3000, 3000, 2000]) == [4, 4, 4, 4, 4]
}

test "a peak spills over every edge, even where the edge runs downhill" {
  expect trace_square([2000, 3000, 3100, 3000, 4000]) == [0, 1, 2, 3, 0]
}

test "water runs along an edge that the cloth doesn't slope toward" {
  expect trace_square([2000, 2000, 3000, 3000, 2500])[2..4] == [1, 0]
}

test "level cloth holds water, even with no least fall" {
  expect trace_square([3000, 3000, 3000, 3000, 3000], "fall 0")[4] == 4
}

test "water needs the least fall" {
  // The middle is 2.83 m from a corner, so 1% is 28.3 mm.
  expect trace_square([2972, 3000, 3000, 3000, 3000])[4] == 4
  expect trace_square([2971, 3000, 3000, 3000, 3000])[4] == 0
  expect trace_square([2999, 3000, 3000, 3000, 3000], "fall 0")[4] == 0
}

type Level = Int where 0 <= it <= 4

// A drop of water on a 4 by 4 grid, moved a step at a time. It returns every node where the drop
// may stop, since cords can be equally steep.
fn possible_stops(levels: [Level], x: Int, y: Int) -> List<Int> {
  here = y * 4 + x
  around = [(x - 1, y), (x + 1, y), (x, y - 1), (x, y + 1)]
  on_grid = around.filter(((i, j)) => 0 <= i < 4 and 0 <= j < 4)
  spills = around.any(
    ((i, j)) => not on_grid.has((i, j)) and levels[(2 * y - j) * 4 + 2 * x - i] > levels[here]
  )
  lowest = on_grid.map(((i, j)) => levels[j * 4 + i]).min() else panic("a node has neighbours")
  if spills or lowest >= levels[here] { return [here] }
  on_grid
    .filter(((i, j)) => levels[j * 4 + i] == lowest)
    .flat_map(((i, j)) => possible_stops(levels, i, j))
}

test "the trace agrees with a drop that's moved by hand" (levels: [Level; 16]) {
  ends = trace_design(grid(4, (_, _) => "3"), levels.map(level => Height(level * 100_000)))
  for node, end in ends { expect possible_stops(levels, node % 4, node / 4).has(end) }
}

test "water ends at a drain, though a cord falls away from it" {
  heights = [2000, 3000, 4000, 3000, 2500]
  expect trace_square(heights) == [0, 0, 0, 0, 0]
  expect trace_square(heights, "drain k") == [0, 0, 4, 0, 4]
}

test "a drain doesn't draw water from a steeper cord" {
  expect trace_square([2000, 2000, 3000, 3000, 2500], "drain k")[2..] == [1, 0, 4]
}
