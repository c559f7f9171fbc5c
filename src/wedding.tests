import ./helpers { canopy_of, wedding_of }
import ./samples { square }

test "the usual condition comes first, and the others as they were written" {
  text = square("3", "3", "4", "4") + "condition wet weight 30\ncondition slack tension 300"
  expect wedding_of(text).conditions.map(condition => condition.name) == ["usual", "wet", "slack"]
}

test "a condition has just the shape of a design with its settings" {
  text = square("3", "3 2.5", "3.2", "3.2") + "seating s 1 1 3 3\n"
  settings: List<Text> = ["weight 200", "tension 33.3", "splash 1.5"]
  lines = List.filled_by(3, at => "condition c{at} {settings[at]}\n").join("")
  choice: List<Size> = [0, each(0..2), 0, 0]
  shapes = wedding_of(text + lines).trial(choice).shapes
  expect shapes == ([""] + settings).map(line => canopy_of(text + line).shape(choice))
  expect shapes[0].is_ready() and shapes[1..].any(shape => not shape.is_ready())
}

test "heights are only ready if they are in every condition" {
  text = square("3", "3", "3.2", "3.2") + "seating s 1 1 3 3\n"
  mild = "condition mild weight 11\n"
  harsh = "condition harsh {each("weight 200", "tension 25", "splash 1.5")}\n"
  expect wedding_of(text + mild).first_trial().is_ready()
  expect not wedding_of(text + each(mild + harsh, harsh + mild)).first_trial().is_ready()
}

test "the design's own settings count too" {
  trial =
    wedding_of(square("3", "3", "3.2", "3.2") + "weight 200\ncondition dry weight 1").first_trial()
  expect trial.shapes.map(shape => shape.is_ready()) == [false, true] and not trial.is_ready()
}

test "a drain is there in every condition, and each has its own `splash`" {
  text = square("3", "3", "3", "3") + "weight 20\ndrain k\nseating s 2.6 1 3 3\n"
  shapes =
    wedding_of(text + "condition wet weight 50\ncondition gusty splash 0.7").first_trial().shapes
  expect shapes.map(shape => (shape.would_pool(), shape.wets_guests))
    == [(false, false), (false, false), (false, true)]
}
