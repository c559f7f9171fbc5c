import ./design_file { parse }
import ./samples { grid, is_edge, square, valley }

test "poles that already work are left alone" {
  outcome = adjust(Canopy(parse(square("3 5", "3 5", "4 6", "4 6"))), 100)
  expect outcome.shape.choice == [0, 0, 0, 0] and outcome.tried == 1
}

test "the poles tip the rain away from the seats" {
  outcome = adjust(Canopy(parse(square("3 4", "3 4", "3 4", "3 4") + "seating s -1 -1 5 3")), 16)
  expect outcome.shape.is_ready() and outcome.shape.choice == [1, 1, 0, 0]
}

test "the poles give a level valley a fall" {
  outcome = adjust(Canopy(parse(valley(["4", "4", "3 3.05 3.2", "3", "4", "4"]))), 100)
  expect outcome.shape.is_ready() and outcome.shape.choice == [0, 0, 2, 0, 0, 0]
}

test "of two ways that move as many poles, the one with more headroom wins" {
  outcome = adjust(Canopy(parse(square("3 2.5 3.5", "3", "3", "3") + "fall 0")), 100)
  expect outcome.shape.is_ready() and outcome.shape.choice == [2, 0, 0, 0]
}

test "it never takes more tries than it's given, or says that it tried all when it didn't" {
  tries = each(1..20)
  hopeless = Canopy(parse(square("1 2", "1 2", "1 2", "1 2") + "clearance 3"))
  outcome = adjust(hopeless, tries)
  expect outcome.tried == min(tries, 16) and outcome.tried_all == (tries >= 16)
  expect not outcome.shape.is_ready()
}

test "it finds a ready shape among more choices than can be counted" {
  text = grid(9, (x, y) => if is_edge(9, x, y) { "3 2 2.5 3.5 4" } else { "" })
  outcome = adjust(Canopy(parse(text + "seating s 1 -1 7 6")), 3000)
  expect outcome.shape.is_ready() and not outcome.tried_all
}

type Metres = Int where 1 <= it <= 5
type Place = Int where -1 <= it <= 4

test "it finds a ready shape if there's any, and moves no more poles than it has to" (
  starts: [Metres; 4],
  x: Place,
  y: Place,
) {
  lists = starts.map(start => "{start} {start % 5 + 1} {(start + 2) % 5 + 1}")
  seating = "seating s {x} {y} {x + 2} {y + 2}"
  net = Canopy(parse(square(lists[0], lists[1], lists[2], lists[3]) + seating))
  choices = List.filled_by(81, n => [27, 9, 3, 1].map(unit => Size(n / unit % 3)))
  ready = choices.filter(choice => net.shape(choice).is_ready())

  found = adjust(net, 81).shape
  expect found.is_ready() == not ready.is_empty()
  expect ready.all(choice => choice.count(at => at > 0) >= found.choice.count(at => at > 0))
}
