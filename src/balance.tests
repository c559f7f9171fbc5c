import server/scenarios
import ./command { refused, run_canopy }
import ./design_file { parse }

const two_walls = "wall a 0 0 0\nwall b 0 0 0\ntension 1\n"

test "a knot moves toward its tauter cord" {
  balance = Balance(parse("{two_walls}knots k\ncord 3 a k\ncord 1 k b"))
  expect balance.solve([0.0, 8.0], [0.0, 0.0, 0.0]) == [0.0, 8.0, 2.0]
}

test "an evenly loaded cord hangs in a parabola" {
  balance = Balance(parse("{two_walls}knots p q r\ncord 1 a p q r b"))
  heights = balance.solve([9.0, 9.0], List.filled(5, -2.0))
  for node, expected in [9.0, 9.0, 6.0, 5.0, 6.0] { expect heights[node].is_near(expected, 1e-12) }
}

test "the slackest cords still place knots that are joined by the tautest" {
  balance = Balance(parse("{two_walls}knots p q\ncord 0.001 a p\ncord 100000 p q\ncord 0.001 q b"))
  places = balance.solve([0.0, 2.0], List.filled(4, 0.0))
  expect (places[2] + places[3]).is_near(2.0, 1e-14)
}

test "a net has to be anchored, and in one piece" {
  expect Balance(parse("")) fails Mistake { message: "the net needs a wall or a pole" }
  expect Balance(parse("{two_walls}knots p q\ncord 1 a b\ncord 1 p q")) fails Mistake {
    message: "no cords lead from a to p",
  }
}

test "a pole that no cord reaches is named, and exits with 2" with scenarios {
  text = """
    wall a 0 0 3
    wall b 4 0 3
    wall c 0 4 3.5
    pole spare 9 9 3
    cord 1 a b c a
    """
  expect run_canopy("-", text) == refused("no cords lead from a to spare")
}

type Node = Int where 0 <= it < 9
type Tautness = Int where 1 <= it <= 1000

test "the forces on every knot of any net cancel" (
  extra: List<(Node, Node, Tautness)>,
  anchors: [i8; 2],
  loads: [i8; 9],
) {
  names = ["a", "b", "c", "d", "e", "f", "g", "h", "i"]
  var text = "{two_walls}knots c d e f g h i\ncord 1 a b c d e f g h i\n", seen = Set<(Int, Int)>()
  for (from, to, tautness) in extra {
    if (from - to).abs() < 2 or seen.has((from, to)) { continue }
    seen.extend([(from, to), (to, from)])
    text.add("cord {tautness} {names[from]} {names[to]}\n")
  }

  given = parse(text)
  var forces = loads.map(load => F64(load))
  places = Balance(given).solve(anchors.map(place => F64(place)), forces)
  for cord in given.cords {
    pull = given.density_of(cord) * (places[cord.ends.to] - places[cord.ends.from])
    forces[cord.ends.from] += pull
    forces[cord.ends.to] -= pull
  }

  expect places[0] == F64(anchors[0]) and places[1] == F64(anchors[1])
  expect forces[2..].all(force => force.abs() < 1e-7)
}
