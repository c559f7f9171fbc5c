import ./design_file { parse }
import ./samples { grid, is_edge, square }

fn outlets_of(text: Str) -> List<Outlet> {
  net = Canopy(parse(text))
  shape = net.first_shape()
  describe(net, shape, assign(net, shape))
}

test "a sheet of level cloth is one hollow" {
  found = outlets_of(grid(6, (x, y) => if is_edge(6, x, y) { "3" } else { "" }) + "weight 0")
  expect found.filter(outlet => outlet.kind is :hollow(_)).map(outlet => outlet.node_count) == [16]
}

test "a pool is as deep as the lowest way out of it" {
  row = ["3", "2", "2.5", "2.25", "2.4"]
  found = outlets_of(grid(5, (x, y) => if y == 2 { row[x] } else { "3" }))
  expect found.filter(outlet => outlet.kind is :hollow(_)).map(outlet => (outlet.node, outlet.kind))
    == [(11, :hollow(500_000)), (13, :hollow(150_000))]
}

// The whole of the edge from sw to se spills, and it belongs to both of them.
test "a drip point names the seating that its edge wets" {
  found = outlets_of(square("3", "3", "4", "4") + "seating a 1 2 3 3\nseating b -1 -1 -0.1 -0.1")
  expect found.map(outlet => (outlet.node, outlet.kind)).sorted_by(((node, _)) => node)
    == [(0, :drip([1])), (1, :drip([1]))]
}

type Metres = Int where 1 <= it <= 4

test "every node drains to one outlet, and the outlets agree with the verdict" (
  heights: [Metres; 25],
) {
  net = Canopy(parse(grid(5, (x, y) => "{heights[y * 5 + x]}") + "seating s 1 0 3 2"))
  shape = net.first_shape()
  outlet_of = assign(net, shape)
  found = describe(net, shape, outlet_of)
  for node in 0..25 {
    expect found.count(outlet => outlet.node == outlet_of[node]) == 1
    expect heights[outlet_of[node]] <= heights[node]
    expect outlet_of[outlet_of[node]] == outlet_of[node]
  }

  expect found.sum(outlet => outlet.node_count) == 25
  expect found.sum(outlet => outlet.area).is_near(16.0, 1e-9)
  expect found.any(outlet => outlet.kind is :hollow(_)) == shape.has_hollow
  expect found.any(outlet => outlet.kind is :drip([_, ..])) == shape.wets_guests
}
