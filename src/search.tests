import random
import ./helpers { wedding_of }
import ./samples { grid, is_edge, square, valley }

test "poles that already work are left alone" {
  outcome = adjust(wedding_of(square("3 5", "3 5", "4 6", "4 6")), 100)
  expect outcome.trial.choice == [0, 0, 0, 0] and outcome.tried == 1
}

test "the poles tip the rain away from the seats" {
  outcome = adjust(wedding_of(square("3 4", "3 4", "3 4", "3 4") + "seating s -1 -1 5 3"), 16)
  expect outcome.trial.is_ready() and outcome.trial.choice == [1, 1, 0, 0]
}

test "the poles give a level cord a fall" {
  outcome = adjust(wedding_of(valley(["4", "4", "3 3.05 3.2", "3", "4", "4"])), 100)
  expect outcome.trial.is_ready() and outcome.trial.choice == [0, 0, 2, 0, 0, 0]
}

test "a level cord counts against the nearest miss" {
  outcome = adjust(wedding_of(valley(["4", "4", "3 2.8", "3", "4", "4"]) + "clearance 5"), 9)
  expect not outcome.trial.is_ready() and outcome.trial.choice == [0, 0, 1, 0, 0, 0]
}

test "of two ways that move as many poles, the one with more headroom wins" {
  outcome = adjust(wedding_of(square("3 2.5 3.5", "3", "3", "3") + "fall 0"), 100)
  expect outcome.trial.is_ready() and outcome.trial.choice == [2, 0, 0, 0]
}

test "it never takes more tries than it's given, or says that it tried all when it didn't" {
  tries = each(1..20)
  hopeless = wedding_of(square("1 2", "1 2", "1 2", "1 2") + "clearance 3")
  outcome = adjust(hopeless, tries)
  expect outcome.tried == min(tries, 16) and outcome.tried_all == (tries >= 16)
  expect not outcome.trial.is_ready()
}

test "it finds a ready shape among more choices than can be counted" {
  text = grid(9, (x, y) => if is_edge(9, x, y) { "3 2 2.5 3.5 4" } else { "" })
  outcome = adjust(wedding_of(text + "seating s 1 -1 7 6"), 3000)
  expect outcome.trial.is_ready() and not outcome.tried_all
}

type Metres = Int where 1 <= it <= 5
type Place = Int where -1 <= it <= 4

test "it finds a ready shape if there's any, and moves no more poles than it has to" (
  starts: [Metres; 4],
  x: Place,
  y: Place,
) {
  lists = starts.map(start => "{start} {start % 5 + 1} {(start + 2) % 5 + 1}")
  seating = "seating s {x} {y} {x + 2} {y + 2}"
  wedding = wedding_of(square(lists[0], lists[1], lists[2], lists[3]) + seating)
  choices = List.filled_by(81, n => [27, 9, 3, 1].map(unit => Size(n / unit % 3)))
  ready = choices.filter(choice => wedding.trial(choice).is_ready())

  found = adjust(wedding, 81).trial
  expect found.is_ready() == not ready.is_empty()
  expect ready.all(choice => choice.count(at => at > 0) >= found.choice.count(at => at > 0))
}

// Every way to take one height from each list.
fn all_choices(counts: [Size]) -> List<List<Size>> {
  [count, ..] = counts else return [[]]
  all_choices(counts[1..]).flat_map(rest => List.filled_by(count, index => [Size(index)] + rest))
}

// These two are worked out apart from the search, so that they can check it.
fn poles_moved(choice: [Size]) -> Int { choice.count(index => index != 0) }

fn spare_headroom(wedding: Wedding, trial: Trial) -> Int {
  spares = trial.shapes.flat_map(
    shape => wedding.canopies[0].zones.flat_map(
      zone => zone.nodes.map(node => shape.heights()[node] - zone.needed)
    )
  )
  spares.min() else panic("there's some cloth")
}

test "with from one to four heights for each pole, it finds the best ready shape or says there's none" {
  var rng = random.new(each(0..150)), lists = List<Text>()
  for _ in 0..6 {
    offered: List<Text> = ["2", "2.5", "3", "3.05", "4"]
    lists.push(rng.sample(offered, rng.between(1, 4)).join(" "))
  }

  (x, y) = (rng.between(-2, 1), rng.between(-2, 1))
  anchors = [0, 1, 2, 5, 6, 8]
  text = grid(3, (i, j) => anchors.find(j * 3 + i).map(at => lists[at]) else "")
  wedding = wedding_of(text + "seating s {x} {y} {x + 3} {y + 3}")
  choices = all_choices(wedding.given.anchors.map(anchor => anchor.heights.size))
  ready = choices.map(choice => wedding.trial(choice)).filter(trial => trial.is_ready())

  outcome = adjust(wedding, choices.size)
  expect outcome.trial.is_ready() == not ready.is_empty()
  if wedding.first_trial().is_ready() { return }
  expect outcome.tried_all and outcome.tried == choices.size
  best = (poles_moved(outcome.trial.choice), -spare_headroom(wedding, outcome.trial))
  expect ready.all(trial => (poles_moved(trial.choice), -spare_headroom(wedding, trial)) >= best)
  if choices.size > 1 { expect not adjust(wedding, choices.size - 1).tried_all }
}

test "the one choice that works is found, wherever it comes" {
  // Only a pole's one tall height has the clearance, and the tall ones make a slope.
  (a, b, c) = (each(0..2), each(0..4), each(0..3))
  wedding = wedding_of(square(list(2, a, "3"), list(4, b, "3"), "4", list(3, c, "4")))
  outcome = adjust(wedding, 24)
  expect outcome.trial.is_ready() and outcome.trial.choice == [a, b, 0, c]
}

fn list(count: Int, tall_at: Int, tall: Str) -> Text {
  List.filled_by(count, at => if at == tall_at { "{tall}" } else { "1.{at}" }).join(" ")
}

// The guy runs to a peg, straight or by way of a knot or a stake. Those are 0.3 m from the band.
test "a guy beside the seats changes neither the verdict nor the poles that are chosen" {
  var rng = random.new(each(0..100)), lists = List<Text>()
  offered: List<Text> = ["2", "2.5", "3", "3.5", "4"]
  for _ in 0..4 { lists.push(rng.sample(offered, rng.between(1, 3)).join(" ")) }
  (x, y) = (rng.between(-1, 2), rng.between(-1, 1))
  text = square(lists[0], lists[1], lists[2], lists[3])
    + "seating s {x} {y} {x + 2} {y + 2}\nseating band 6 4.3 12 6\n"
  guy = each("cord 1 ne peg", "knots m\ncord 1 ne m peg", "pole m 7 4 0 1\ncord 1 ne m peg")
  bare = adjust(wedding_of(text), 200).trial
  guyed = adjust(wedding_of("{text}wall peg 10 4 0\n{guy}"), 200).trial
  expect guyed.is_ready() == bare.is_ready()
  expect guyed.shapes[0].wets_guests == bare.shapes[0].wets_guests
  expect guyed.choice[..4] == bare.choice and guyed.choice[4..].all(index => index == 0)
}

test "the poles are changed for a condition, though they work as usual" {
  text = square("3", "3", "3.2 3.3 4", "3.2") + "seating s 1 1 3 3\n"
  expect adjust(wedding_of(text), 3).trial.choice == [0, 0, 0, 0]
  outcome = adjust(wedding_of(text + "condition slack tension 100"), 3)
  expect outcome.trial.is_ready() and outcome.trial.choice == [0, 0, 2, 0] and outcome.tried == 3
}

test "the usual tries are shared among the conditions" {
  text = square("3", "3", "4", "4")
  alone = usual_tries(wedding_of(text))
  expect alone == 100_000_000 / 13
  expect usual_tries(wedding_of(text + "condition wet weight 30")) == alone.ceil_div(2)
}

test "a pole is changed to keep within a limit that only a condition exceeds" {
  // As usual, the cord from se to ne has 2,500 N if ne is at 6 m, and 2,062 N if it's at 4 m.
  text = square("3", "3", "6 4", "4") + "limit cord 2500 se ne\n"
  expect adjust(wedding_of(text), 2).trial.choice == [0, 0, 0, 0]
  tight = adjust(wedding_of(text + "condition fresh tension 600"), 2).trial
  expect tight.is_ready() and tight.choice == [0, 0, 1, 0]
  tighter = adjust(wedding_of(text + "condition fresh tension 610"), 2)
  expect tighter.tried_all and not tighter.trial.is_ready()
}

// An awning that falls south. Its lowest node is se, unless it's wet, when k sags by 0.32 m.
fn awning(sw: Str) -> Text {
  """
    pole sw 0 0 {sw}
    wall se 4 0 3
    wall ne 4 4 5
    wall nw 0 4 5
    knots k
    cord 1 sw k se ne nw sw

    """
}

const wet_then_dry = "condition wet weight 100\ncondition dry weight 0\n"

test "of two ready choices, the one with more headroom in its worst condition wins" {
  expect adjust(wedding_of(awning("1 3.2 3.4")), 3).trial.choice == [1, 0, 0, 0]
  trial = adjust(wedding_of(awning("1 3.2 3.4") + wet_then_dry), 3).trial
  expect trial.is_ready() and trial.choice == [2, 0, 0, 0]
}

test "of two misses with as many faults, the one that lacks less headroom in all is nearer" {
  trial = adjust(wedding_of(awning("3.2 3.4") + wet_then_dry + "clearance 3"), 2).trial
  expect not trial.is_ready() and trial.choice == [1, 0, 0, 0]
}

test "poles stay as they are if a drain empties the hollow" {
  text = square("3 4", "3", "3", "3") + "weight 20\n"
  expect adjust(wedding_of(text), 2).trial.choice == [1, 0, 0, 0]
  outcome = adjust(wedding_of(text + "drain k"), 2)
  expect outcome.trial.is_ready() and outcome.trial.choice == [0, 0, 0, 0]
}

test "water that ends at a drain only counts against the nearest miss if it wets the guests" {
  // The drain takes all of the water at first, and less once sw is raised.
  text = square("3 3.5", "3", "3", "3") + "weight 20\ndrain k\nlimit pull 0 ne\n"
  expect adjust(wedding_of(text), 2).trial.choice == [0, 0, 0, 0]
  expect adjust(wedding_of(text + "seating s 1 1 3 3"), 2).trial.choice == [1, 0, 0, 0]
}
