// Reads printed reports back, and checks the rules on the figures that the tent maker sees.
import random
import vectors
import ./helpers { wedding_of }
import ./samples { grid, is_corner, is_edge }

// The words of each row of a table, without its headings. It's empty if the table isn't printed.
fn rows_of(printed: Str, title: Str) -> List<List<Text>> {
  block = printed.split_text("\n\n").first_where(part => part.starts_with(title)) else return []
  block.lines()[2..].map(line => line.words().map(word => Text(word)))
}

fn number(word: Str) -> F64 { word.to_float() else panic("a figure is a number") }

fn row_for(rows: [List<Text>], name: Str) -> List<Text> {
  expect rows.count(row => row[0] == name) == 1
  rows.first_where(row => row[0] == name) else panic("there's one")
}

fn place_of(nodes: [List<Text>], name: Str) -> forces.Vector {
  row = row_for(nodes, name)
  vectors.vec3(number(row[1]), number(row[2]), number(row[3]))
}

const size = 5
const offered: List<Text> = ["2.2", "2.5", "3", "3.5", "4.25"]

// A net of knots on four corner poles and a few others, over a patch of seats. Its cords all have
// 100 N for each metre. This also returns the heights that each pole has.
fn draw(seed: Int) -> (Text, Map<Text, List<Text>>) {
  var rng = random.new(seed), available = Map<Text, List<Text>>()
  for node in 0..size * size {
    (x, y) = (node % size, node / size)
    if is_corner(size, x, y)
        or (is_edge(size, x, y) and rng.below(3) == 0)
        or (node == 12 and seed % 2 == 0) {
      available["n{x}_{y}"] = rng.sample(offered, rng.between(1, 3))
    }
  }

  text = grid(size, (x, y) => available.get("n{x}_{y}").map(heights => heights.join(" ")) else "")
  (x, y) = (rng.between(-1, 2), rng.between(-1, 2))
  ("{text}seating s {x} {y} {x + 2} {y + 2}\ntension 100\nweight {seed % 3 * 5}", available)
}

fn report_on(text: Str, tries: search.Tries = 40) -> Text {
  wedding = wedding_of(text)
  write(wedding, search.adjust(wedding, tries))
}

// Up to four of the nodes inside the rim.
fn draw_drains(seed: Int) -> List<Text> {
  var rng = random.new(seed)
  rng.sample(List.filled_by(9, at => "n{at % 3 + 1}_{at / 3 + 1}"), rng.between(1, 4))
}

fn drawn_report(seed: Int, has_drains: Bool) -> Text {
  drains: Text = if has_drains { "drain {draw_drains(seed).join(" ")}\n" } else { "" }
  report_on(drains + draw(seed).0)
}

const seeds = 100

test "each pole is printed at one of its heights, and each cord is taut between its printed ends" {
  (text, available) = draw(each(0..seeds))
  printed = report_on(text)
  nodes = rows_of(printed, "Nodes")
  for name, heights in available {
    height = number(row_for(rows_of(printed, "Anchors"), name)[2])
    expect heights.any(word => number(word) == height) and place_of(nodes, name).z == height
  }

  cords = rows_of(printed, "Cords (m").filter(row => row[0] != "total")
  expect cords.size == 2 * size * (size - 1)
  var pulls = Map<Text, forces.Vector>()
  for cord in cords {
    along = place_of(nodes, cord[1]) - place_of(nodes, cord[0])
    expect (number(cord[2]) - along.length()).abs() < 0.003
    expect number(cord[3]) > 0.0 and -0.1 < number(cord[3]) - 100.0 * number(cord[2]) < 1.1
    pulls.get_or_insert(cord[0], vectors.vec3(0.0, 0.0, 0.0)) += along * 100.0
    pulls.get_or_insert(cord[1], vectors.vec3(0.0, 0.0, 0.0)) -= along * 100.0
  }

  // The cloth only pulls downward, so sideways the cords alone make up each pull.
  for name, pull in pulls {
    row = rows_of(printed, "Anchors").first_where(anchor => anchor[0] == name)
    east = row.map(anchor => number(anchor[anchor.size - 3])) else 0.0
    north = row.map(anchor => number(anchor[anchor.size - 2])) else 0.0
    expect (pull.x - east).abs() < 1.0 and (pull.y - north).abs() < 1.0
  }
}

test "each node is printed once, above one printed drip point or hollow that counts it" {
  printed = drawn_report(each(0..seeds), has_drains: each(false, true))
  nodes = rows_of(printed, "Nodes")
  drips = rows_of(printed, "Drip points")
  hollows = rows_of(printed, "Hollows")
  expect Set.of(nodes.map(node => node[0])).size == nodes.size == size * size
  for node in nodes {
    outlet = row_for(if node[4] == "drip" { drips } else { hollows }, node[node.size - 1])
    expect number(outlet[3]) <= number(node[3])
    expect outlet[1..4] == row_for(nodes, outlet[0])[1..4]
    expect outlet[4] == "{nodes.count(other => other[4..] == node[4..])}"
  }

  expect (drips + hollows).sum(outlet => number(outlet[4])) == F64(size * size)
}

test "the first line names just the faults that the tables show" {
  printed = drawn_report(each(0..seeds), has_drains: each(false, true))
  first = printed.lines()[0]
  pools =
    ["Hollows", "Panels too", "Cords too"].any(title => not rows_of(printed, title).is_empty())
  is_low = rows_of(printed, "Headroom").any(row => {
    [lowest, needed, ..] = row[if row[0] == "s" { 1 } else { 3 }..] else panic("a row has figures")
    lowest != "-" and number(lowest) < number(needed)
  })

  is_wet = rows_of(printed, "Drip points").any(row => row[6] == "ON")
  expect first.contains("water would pool") == pools
  expect first.contains("too little headroom") == is_low and printed.contains("TOO LOW") == is_low
  expect first.contains("runoff lands") == is_wet
  expect first.starts_with("READY") == not (pools or is_low or is_wet)
}

test "each drain is printed as a drip point, and changes neither the shape nor the forces" {
  seed = each(0..seeds)
  text = draw(seed).0
  drains = draw_drains(seed)
  bare = report_on(text, tries: 1)
  printed = report_on("{text}\ndrain {drains.join(" ")}", tries: 1)
  for title in ["Anchors", "Headroom", "Panels too", "Cords too", "Cords (m"] {
    expect rows_of(printed, title) == rows_of(bare, title)
  }

  nodes = rows_of(printed, "Nodes")
  expect nodes.map(row => row[..4].join(" "))
    == rows_of(bare, "Nodes").map(row => row[..4].join(" "))
  for drain in drains {
    expect row_for(nodes, drain)[4..].join(" ") == "drip point {drain}"
    expect row_for(rows_of(printed, "Drip points"), drain)[6] is "ON" | "clear"
    expect rows_of(printed, "Hollows").all(row => row[0] != drain)
  }
}

test "the drawn designs get each verdict" {
  reports = List.filled_by(seeds, seed => report_on(draw(seed).0))
  for words in ["READY: no", "would pool", "too little", "runoff lands"] {
    expect reports.count(printed => printed.lines()[0].contains(words)) >= 5
  }
}

// A height that's just too low mustn't print as enough.
test height_text {
  2_399_999 => "2.399"
  2_400_000 => "2.400"
  -1        => "-0.001"
}

test "a limit's row names the first condition that prints the greatest figure" {
  // The lift on `a` is -0.27 N as usual, and 0 N when it's dry. Both print as 0.
  printed = report_on("""
    wall a 0 0 3
    wall b 4 0 3
    wall c 0 4 3
    cord 1 a b c a
    weight 0.1
    condition dry weight 0
    condition tight tension 600
    condition tighter tension 600.001
    limit lift 0 a
    limit pull 3393 a
    """)
  expect rows_of(printed, "Limits").map(row => row.join(" "))
    == ["lift a 0 0 usual", "pull a 3393 3394 tight OVER"]
}

// What follows is a slow, plain account of conditions and limits. It prints a report for each
// choice of heights in each condition, from a design that has neither kind of line, and reads the
// tables.

// Its nodes are those of a 3 by 3 grid, with a pole at each corner.
data Brief {
  poles: List<List<Text>>,
  seating: Text,
  conditions: List<(Text, Text)>,   // a name and its settings, which are "" for usual
  limits: List<(Text, Text, Int)>,  // a kind, what it's on and the newtons
}

fn Brief.net(self, poles: [Text]) -> Text {
  text = grid(3, (x, y) => if is_corner(3, x, y) { poles[y + x / 2] } else { "" })
  "{text}{@seating}\nheadroom 0\nclearance 2.7\n"
}

fn Brief.text(self) -> Text {
  @net(@poles.map(heights => heights.join(" ")))
    + @conditions[1..].map(((name, settings)) => "condition {name} {settings}\n").join("")
    + @limits.map(((kind, on, allowed)) => "limit {kind} {allowed} {on}\n").join("")
}

// One report for each condition.
fn Brief.plain_reports(self, heights: [Text]) -> List<Text> {
  @conditions.map(
    ((_, settings)) => report_on(@net(heights) + settings.replace(" tension", "\ntension"))
  )
}

fn figure_in(printed: Str, kind: Str, on: Str) -> F64 {
  if kind == "cord" {
    ends = on.words().map(word => Text(word)).sorted()
    row = rows_of(printed, "Cords (m").first_where(cord => cord[..2].sorted() == ends)
      else panic("it's a cord")
    return number(row[3])
  }

  row = row_for(rows_of(printed, "Anchors"), on)
  number(row[row.size - if kind == "pull" { 4 } else { 1 }])
}

fn Brief.count_over(self, printed: Str) -> Int {
  @limits.count(((kind, on, allowed)) => figure_in(printed, kind, on) > F64(allowed))
}

fn Brief.count_faults(self, printed: Str) -> Int {
  bad_ends =
    rows_of(printed, "Hollows") + rows_of(printed, "Drip points").filter(row => row[6] == "ON")
  bad_ends.sum(row => row[4].to_int() else panic("it's a count"))
    + rows_of(printed, "Panels too").size
    + rows_of(printed, "Cords too").size
    + rows_of(printed, "Nodes").count(row => number(row[3]) < 2.7)
    + @count_over(printed)
}

fn spare_in(printed: Str) -> F64 {
  number(row_for(rows_of(printed, "Headroom"), "all")[3]) - 2.7
}

fn Brief.faults_in(self, reports: [Text]) -> Text {
  plain_faults: List<Text> = [
    "water would pool",
    "there's too little headroom",
    "runoff lands on the guests",
  ]
  var found =
    plain_faults.filter(words => reports.any(printed => printed.lines()[0].contains(words)))
  if reports.any(printed => @count_over(printed) > 0) { found.push("a limit is exceeded") }
  found.join("; ")
}

fn Brief.choices(self) -> List<List<Text>> {
  var choices: List<List<Text>> = [[]]
  for heights in @poles {
    choices = choices.flat_map(start => heights.map(height => start + [height]))
  }

  choices
}

// Each limit is at, or a newton under, the greatest figure for some choice of heights.
fn draw_brief(seed: Int) -> Brief {
  var rng = random.new(seed), poles = List<List<Text>>()
  heights: List<Text> = ["2.700", "2.750", "3.000", "3.100", "3.400"]
  for _ in 0..4 { poles.push(rng.sample(heights, rng.between(1, 3))) }
  harsher: List<(Text, Text)> = [
    ("wet", "weight 90"),
    ("fresh", "tension 800"),
    ("gusty", "splash 0.8"),
    ("slack", "weight 30 tension 70"),
  ]
  (x, y) = (rng.between(0, 1), rng.between(0, 1))
  var brief = Brief {
    poles,
    seating: "seating s {x}.7 {y}.7 1.2 1.2",
    conditions: [("usual", "")],
    limits: [],
  }

  brief.conditions += rng.sample(harsher, rng.between(1, 3))
  gear: List<(Text, Text)> = [
    ("pull", "n0_0"),
    ("lift", "n0_0"),
    ("lift", "n2_2"),
    ("cord", "n1_0 n0_0"),
    ("cord", "n1_1 n1_2"),
  ]
  for (kind, on) in rng.sample(gear, rng.between(0, 3)) {
    reports = brief.plain_reports(rng.sample(brief.choices(), 1)[0])
    greatest = reports.map(printed => figure_in(printed, kind, on).to_int_clamped(1, 100_000)).max()
      else panic("there are conditions")
    brief.limits.push((kind, on, greatest - rng.below(2)))
  }

  brief
}

fn Brief.report(self, picked: Size? = none) -> Text {
  wedding = wedding_of(@text())
  write(wedding, search.adjust(wedding, 81), picked)
}

fn heights_in(printed: Str) -> List<Text> { rows_of(printed, "Anchors").map(row => row[2]) }

const briefs = 60

test "the heights are the best of all choices, each judged in one condition at a time" {
  brief = draw_brief(each(0..briefs))
  printed = brief.report()
  scores = Map.of(brief.choices(), heights => {
    reports = brief.plain_reports(heights)
    moved = [0, 1, 2, 3].count(at => heights[at] != brief.poles[at][0])
    spare = reports.map(plain => spare_in(plain)).min() else panic("there are conditions")
    (heights, (reports.sum(plain => brief.count_faults(plain)), moved, -spare))
  })

  chosen = scores.get(heights_in(printed)) else panic("the heights are available")
  expect printed.starts_with("READY") == (chosen.0 == 0)
  expect printed.contains("None of the available") == scores.all((_, score) => score.0 > 0)
  expect scores.all((_, score) => if chosen.0 == 0 { chosen <= score } else { chosen.0 <= score.0 })
}

test "the opening lines, Conditions and Limits agree with the plain reports for each condition" {
  brief = draw_brief(each(0..briefs))
  printed = brief.report()
  reports = brief.plain_reports(heights_in(printed))
  found = brief.faults_in(reports)
  at_first = brief.faults_in(brief.plain_reports(brief.choices()[0]))
  if not found.is_empty() {
    expect printed.lines()[0] == "NOT READY: {found}."
  } else if not at_first.is_empty() {
    expect printed.lines()[1] == "At the poles' first heights, {at_first}."
  }

  expect rows_of(printed, "Conditions").map(row => row.join(" "))
    == List.filled_by(reports.size, at => {
      own = brief.faults_in([reports[at]])
      "{brief.conditions[at].0} {fixed(spare_in(reports[at]), 3)} {if own.is_empty() { "ready" } else { own }}"
    })

  expect rows_of(printed, "Limits").map(row => row.join(" "))
    == brief.limits.map(((kind, on, allowed)) => {
      figures = reports.map(plain => figure_in(plain, kind, on))
      first = figures.find_where(figure => figures.all(other => other <= figure))
        else panic("one is greatest")
      over = if figures[first] > F64(allowed) { " OVER" } else { "" }
      "{kind} {on} {allowed} {figures[first]} {brief.conditions[first].0}{over}"
    })

  expect printed == brief.report(reports.find_where(plain => brief.count_faults(plain) > 0) else 0)
  for at, plain in reports {
    shown = brief.report(at)
    expect shown.cut_text("The tables are").0 == printed.cut_text("The tables are").0
    expect shown.contains("The tables are for {brief.conditions[at].0}.\n")
    expect heights_in(shown) == heights_in(printed)
    expect shown.cut_text("\nHeadroom").1 == plain.cut_text("\nHeadroom").1
  }
}

test "the drawn briefs get each verdict" {
  reports = List.filled_by(briefs, seed => draw_brief(seed).report())
  for words in [
    "READY: no", "would pool", "too little", "runoff lands", "a limit", "The best of", "OVER",
  ] {
    expect reports.count(printed => printed.contains(words)) >= 3
  }
}
