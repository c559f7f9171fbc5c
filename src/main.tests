// The command as a whole: its options, its verdicts and its exit codes. Whole reports on any one
// subject are compared in that subject's test file.
import server/scenarios
import ./command { expect_unready, not_ready, ready, refused, run_canopy }
import ./helpers { wedding_of }
import ./samples { square, valley }

const readme: Str = embed "../README.md"
const awning: Str = embed "../examples/awning.canopy"
const courtyard: [u8] = embed "../examples/courtyard.canopy"

const small = """
  pole sw 0 0 3 4
  pole se 4 0 3 4
  wall ne 4 4 3
  wall nw 0 4 3
  knots k
  cord 1 sw se ne nw sw
  cord 1 sw k ne
  cord 1 se k nw
  seating family 1 -1 3 3
  """

test "the whole report for a small canopy" with scenarios {
  expect run_canopy("design", small) == ready("one_pole_raised")
  expect run_canopy("-", small) == ready("one_pole_raised")
}

test "`--condition usual` changes nothing if the design lists no conditions" with scenarios {
  expect run_canopy("design --condition usual", small) == ready("one_pole_raised")
}

test "each fault is named, and exits with 1" with scenarios {
  expect_unready(
    "design --tries 1",
    small,
    "water would pool.\nOnly the poles' first heights were tried.",
    "k 2.000 2.000 2.973 1 5.33 0.027",
  )
  expect_unready(
    "-",
    "wall a 0 0 3\nwall b 4 0 3\nwall c 0 4 3\ncord 1 a b c a",
    "water would pool.",
    "c a b 8.00",
  )
  expect_unready(
    "-",
    valley(["4", "4", "3", "3", "4", "4"]) + "seating s 1 2 7 8",
    "water would pool.",
    "c d",
  )
  expect_unready(
    "-",
    square("3", "3", "4", "4") + "seating s 1 -1 3 3",
    "runoff lands on the guests.\nNone of the available pole heights work.",
    "se 4.000 0.000 3.000 2 5.33 ON s",
  )
  expect_unready(
    "- --tries 3",
    small + "\nheadroom 3.5",
    "there's too little headroom.\nThis is the nearest miss in 3 tries",
    "family 3.000 3.500 se TOO LOW",
  )
}

test "it only says that no heights work once it has tried them all" with scenarios {
  hopeless = small + "\nheadroom 3.5"
  expect run_canopy("- --tries 4", hopeless).stdout.contains("None of the available")
  for tries in 1..4 {
    expect not run_canopy("- --tries {tries}", hopeless).stdout.contains("None of")
  }
}

test "a search that runs out of tries shows its nearest miss, and says so" with scenarios {
  text = """
    pole a 0 0 2.3 2.2 2.1
    pole b 4 0 2.35 2.25
    wall c 4 3 3.2
    wall d 0 3 3.15
    cord 1 a b c d a
    seating guests 1 1 3 2
    """
  expect run_canopy("- --tries 3", text) == not_ready("nearest_miss_when_tries_run_out")
}

test "a design that can't be used exits with 2" with scenarios {
  expect run_canopy("design", "knots a\ncord 1 a b\n")
    == refused("line 2: there's no node called b")
  expect run_canopy("x", small) == refused("\"x\": no such file or folder")
  expect run_canopy("", small).exit_code == 2
  expect run_canopy("design --tries 0", small).exit_code == 2
}

test "README.md shows the whole awning, and the whole report that it gets" with scenarios {
  run = run_canopy("design", awning)
  unindented = readme.replace("\n    ", "\n")
  expect run.exit_code == 0 and run.stderr.is_empty()
  expect unindented.contains(":\n\n{awning}\n")
  expect unindented.contains("It prints this report:\n\n{run.stdout}\nThe program exits")
}

test "the courtyard is ready once its mast and south pole are raised" {
  wedding = wedding_of(courtyard.utf8_lossy())
  expect wedding.first_trial().shapes[0].has_hollow
  trial = search.adjust(wedding, search.usual_tries(wedding)).trial
  expect trial.is_ready() and trial.choice == [0, 0, 0, 0, 0, 0, 1, 0, 2, 0]
}

test "the courtyard needs other heights if its cords get very slack" {
  wedding = wedding_of(courtyard.utf8_lossy() + "condition slack tension 100")
  for_usual = wedding.trial([0, 0, 0, 0, 0, 0, 1, 0, 2, 0])
  expect for_usual.shapes.map(shape => shape.would_pool()) == [false, true]
  expect search.adjust(wedding, search.usual_tries(wedding)).trial.is_ready()
}

table OddWord | text: Str {
  nothing     | ""
  zero        | "0"
  tiny        | "0.001"
  huge        | "100000"
  far_back    | "-100000"
  knot        | "k"
  corner      | "sw"
}

test "a design with odd words in it gets a report or a complaint" (changes: List<(u8, OddWord)>) {
  extra = each(
    "",
    "condition c tension 300 weight 30\nlimit pull 4400 sw\nlimit cord 1500 sw k",
    "drain k",
  )
  var words: List<Text> = "{small}\ntension 500\nweight 10\nfall 1\n{extra}".replace("\n", " \n ")
    .split(' ')
    .map(word => word)
  for (at, word) in changes.first_items(4) { words[Int(at) % words.size] = word.text }
  var given = design_file.parse(words.join(" ")) catch _ { return }
  given.settings.span = Int.max_value()  // Even the furthest corner then gets a report.
  wedding = Wedding(given) catch _ { return }
  outcome = search.adjust(wedding, 10) catch _ { return }
  expect report.write(wedding, outcome).starts_with("READY") == outcome.trial.is_ready()
}
