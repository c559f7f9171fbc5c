import random
import ./helpers { canopy_of }
import ./samples { grid, is_edge, square }

fn outlets_of(text: Str) -> List<Outlet> {
  canopy = canopy_of(text)
  shape = canopy.first_shape()
  describe(canopy, shape, assign(canopy, shape))
}

test "a sheet of level cloth is one hollow" {
  found = outlets_of(grid(6, (x, y) => if is_edge(6, x, y) { "3" } else { "" }) + "weight 0")
  expect found.filter(outlet => outlet.kind is :hollow(_)).map(outlet => outlet.node_count) == [16]
}

test "a hollow is named for its lowest node" {
  row = ["3", "2.005", "2", "2.005", "3"]
  found = outlets_of(grid(5, (x, y) => if y == 2 { row[x] } else { "3" }))
  expect found.filter(outlet => outlet.kind is :hollow(_)).map(outlet => (outlet.node, outlet.kind))
    == [(12, :hollow(1_000_000))]
}

test "a pool is as deep as the lowest way out of it" {
  row = ["3", "2", "2.5", "2.25", "2.4"]
  found = outlets_of(grid(5, (x, y) => if y == 2 { row[x] } else { "3" }))
  expect found.filter(outlet => outlet.kind is :hollow(_)).map(outlet => (outlet.node, outlet.kind))
    == [(11, :hollow(500_000)), (13, :hollow(150_000))]
}

// The hollows along the middle row of a 5 by 5 grid, whose other nodes are at 3 m.
fn hollows_along(row: [Str], drains: Str) -> List<(Size, Kind)> {
  outlets_of(grid(5, (x, y) => if y == 2 { row[x] } else { "3" }) + "drain {drains}")
    .filter(outlet => outlet.kind is :hollow(_))
    .map(outlet => (outlet.node, outlet.kind))
    .sorted_by(((node, _)) => node)
}

test "a pool fills until it gets to a drain or the rim, whichever it does first" {
  row = ["3", "2", "2.5", "2.25", "2.4"]
  expect hollows_along(row, "n2_2") == [(11, :hollow(500_000)), (13, :hollow(150_000))]
  expect hollows_along(["3", "2", "2.5", "2.25", "3"], "n3_2") == [(11, :hollow(500_000))]
  expect hollows_along(["2.2", "2", "2.5", "2.25", "3"], "n3_2") == [(11, :hollow(200_000))]
}

test "hollows on either side of a drain stay apart, and the higher one has no depth" {
  expect hollows_along(["3", "2.005", "2", "1.995", "3"], "n2_2")
    == [(11, :hollow(0)), (13, :hollow(5000))]
}

// The whole of the edge from sw to se spills, and it belongs to both of them.
test "a drip point names the seating that its edge wets" {
  found = outlets_of(square("3", "3", "4", "4") + "seating a 1 2 3 3\nseating b -1 -1 -0.1 -0.1")
  expect found.map(outlet => (outlet.node, outlet.kind)).sorted_by(((node, _)) => node)
    == [(0, :drip([1])), (1, :drip([1]))]
}

test "a drip point only names the seating beside it" {
  found = outlets_of(square("4", "4", "4", "4") + "seating a 4.1 4.1 5 5\nweight 0")
  expect found.filter(outlet => outlet.kind is :drip([_, ..])).map(outlet => outlet.node) == [2]
}

type Metres = Int where 1 <= it <= 4

test "every node drains to one outlet, and the outlets agree with the verdict" (
  heights: [Metres; 25],
) {
  canopy = canopy_of(grid(5, (x, y) => "{heights[y * 5 + x]}") + "seating s 1 0 3 2")
  shape = canopy.first_shape()
  outlet_of = assign(canopy, shape)
  found = describe(canopy, shape, outlet_of)
  for node in 0..25 {
    expect found.count(outlet => outlet.node == outlet_of[node]) == 1
    expect heights[outlet_of[node]] <= heights[node]
    expect outlet_of[outlet_of[node]] == outlet_of[node]
  }

  expect found.sum(outlet => outlet.node_count) == 25
  expect found.sum(outlet => outlet.area).is_near(16.0, 1e-9)
  expect found.any(outlet => outlet.kind is :hollow(_)) == shape.has_hollow
  expect found.any(outlet => outlet.kind is :drip([_, ..])) == shape.wets_guests
}

// The nodes of a 6 by 6 grid that can be reached from one, by way of those that are allowed.
fn spread(from: Int, is_allowed: fn(Int) -> Bool) -> List<Int> {
  var reached: List<Int> = [from], at = 0
  while at < reached.size {
    node = reached[at]
    at += 1
    if is_edge(6, node % 6, node / 6) { continue }
    for other in [node - 6, node - 1, node + 1, node + 6] {
      if is_allowed(other) { reached.push_unique(other) }
    }
  }

  reached
}

test "hollows are merged only where they touch, and fill until they reach the rim or a drain" {
  var rng = random.new(each(0..100)), levels = List<Text>()
  for _ in 0..36 {
    levels.push(["2", "2.004", "2.008", "2.5", "3", "3.5"][rng.below(6)])
  }

  inside = List.filled_by(36, node => Int(node)).filter(node => not is_edge(6, node % 6, node / 6))
  drains = rng.sample(inside, each(0, 1, 4))
  lines = drains.map(node => "drain n{node % 6}_{node / 6}\n").join("")
  canopy = canopy_of(grid(6, (x, y) => levels[y * 6 + x]) + lines)
  shape = canopy.first_shape()
  outlet_of = assign(canopy, shape)
  for outlet in describe(canopy, shape, outlet_of) {
    :hollow(depth) = outlet.kind else continue
    expect not drains.has(outlet.node)
    pool = spread(
      outlet.node,
      node => shape.ends[node] == node and inside.has(node) and not drains.has(node),
    )
    for node, end in shape.ends { expect (outlet_of[node] == outlet.node) == pool.has(end) }

    brim = shape.heights()[outlet.node] + depth
    for level in [brim - 1, brim] {
      flooded = spread(outlet.node, node => shape.heights()[node] <= level)
      if level < shape.heights()[outlet.node] { continue }
      expect flooded.any(node => not inside.has(node) or drains.has(node)) == (level == brim)
    }
  }
}
