// Reads printed reports back, and checks the rules on the figures that the tent maker sees.
import random
import vectors
import ./design_file { parse }
import ./samples { grid, is_corner, is_edge }

// The words of each row of a table, without its headings. It's empty if the table isn't printed.
fn rows_of(printed: Str, title: Str) -> List<List<Text>> {
  block = printed.split_text("\n\n").first_where(part => part.starts_with(title)) else return []
  block.lines()[2..].map(line => line.words().map(word => Text(word)))
}

fn number(word: Str) -> F64 { word.to_float() else panic("a figure is a number") }

fn row_for(rows: [List<Text>], name: Str) -> List<Text> {
  expect rows.count(row => row[0] == name) == 1
  rows.first_where(row => row[0] == name) else panic("there's one")
}

fn place_of(nodes: [List<Text>], name: Str) -> forces.Vector {
  row = row_for(nodes, name)
  vectors.vec3(number(row[1]), number(row[2]), number(row[3]))
}

const size = 5
const offered: List<Text> = ["2.2", "2.5", "3", "3.5", "4.25"]

// A net of knots on four corner poles and a few others, over a patch of seats. Its cords all have
// 100 N for each metre. This also returns the heights that each pole has.
fn draw(seed: Int) -> (Text, Map<Text, List<Text>>) {
  var rng = random.new(seed), available = Map<Text, List<Text>>()
  for node in 0..size * size {
    (x, y) = (node % size, node / size)
    if is_corner(size, x, y)
        or (is_edge(size, x, y) and rng.below(3) == 0)
        or (node == 12 and seed % 2 == 0) {
      available["n{x}_{y}"] = rng.sample(offered, rng.between(1, 3))
    }
  }

  text = grid(size, (x, y) => available.get("n{x}_{y}").map(heights => heights.join(" ")) else "")
  (x, y) = (rng.between(-1, 2), rng.between(-1, 2))
  ("{text}seating s {x} {y} {x + 2} {y + 2}\ntension 100\nweight {seed % 3 * 5}", available)
}

fn report_on(text: Str) -> Text {
  event = Wedding(parse(text))
  write(event, search.adjust(event, 40))
}

const seeds = 100

test "each pole is printed at one of its heights, and each cord is taut between its printed ends" {
  (text, available) = draw(each(0..seeds))
  printed = report_on(text)
  nodes = rows_of(printed, "Nodes")
  for name, heights in available {
    height = number(row_for(rows_of(printed, "Anchors"), name)[2])
    expect heights.any(word => number(word) == height) and place_of(nodes, name).z == height
  }

  cords = rows_of(printed, "Cords (m").filter(row => row[0] != "total")
  expect cords.size == 2 * size * (size - 1)
  var pulls = Map<Text, forces.Vector>()
  for cord in cords {
    span = place_of(nodes, cord[1]) - place_of(nodes, cord[0])
    expect (number(cord[2]) - span.length()).abs() < 0.003
    expect number(cord[3]) > 0.0 and -0.1 < number(cord[3]) - 100.0 * number(cord[2]) < 1.1
    pulls.get_or_insert(cord[0], vectors.vec3(0.0, 0.0, 0.0)) += span * 100.0
    pulls.get_or_insert(cord[1], vectors.vec3(0.0, 0.0, 0.0)) -= span * 100.0
  }

  // The cloth only pulls downward, so sideways the cords alone make up each pull.
  for name, pull in pulls {
    row = rows_of(printed, "Anchors").first_where(anchor => anchor[0] == name)
    east = row.map(anchor => number(anchor[anchor.size - 3])) else 0.0
    north = row.map(anchor => number(anchor[anchor.size - 2])) else 0.0
    expect (pull.x - east).abs() < 1.0 and (pull.y - north).abs() < 1.0
  }
}

test "each node is printed once, above one printed drip point or hollow that counts it" {
  printed = report_on(draw(each(0..seeds)).0)
  nodes = rows_of(printed, "Nodes")
  drips = rows_of(printed, "Drip points")
  hollows = rows_of(printed, "Hollows")
  expect Set.of(nodes.map(node => node[0])).size == nodes.size == size * size
  for node in nodes {
    outlet = row_for(if node[4] == "drip" { drips } else { hollows }, node[node.size - 1])
    expect number(outlet[3]) <= number(node[3])
    expect outlet[1..4] == row_for(nodes, outlet[0])[1..4]
    expect outlet[4] == "{nodes.count(other => other[4..] == node[4..])}"
  }

  expect (drips + hollows).sum(outlet => number(outlet[4])) == F64(size * size)
}

test "the first line names just the faults that the tables show" {
  printed = report_on(draw(each(0..seeds)).0)
  first = printed.lines()[0]
  pools =
    ["Hollows", "Panels too", "Cords too"].any(title => not rows_of(printed, title).is_empty())
  is_low = rows_of(printed, "Headroom").any(row => {
    [lowest, needed, ..] = row[if row[0] == "s" { 1 } else { 3 }..] else panic("a row has figures")
    lowest != "-" and number(lowest) < number(needed)
  })

  is_wet = rows_of(printed, "Drip points").any(row => row[6] == "ON")
  expect first.contains("water would pool") == pools
  expect first.contains("too little headroom") == is_low and printed.contains("TOO LOW") == is_low
  expect first.contains("runoff lands") == is_wet
  expect first.starts_with("READY") == not (pools or is_low or is_wet)
}

test "the drawn designs get each verdict" {
  reports = List.filled_by(seeds, seed => report_on(draw(seed).0))
  for words in ["READY: no", "would pool", "too little", "runoff lands"] {
    expect reports.count(printed => printed.lines()[0].contains(words)) >= 5
  }
}

// A height that's just too low mustn't print as enough.
test height_text {
  2_399_999 => "2.399"
  2_400_000 => "2.400"
  -1        => "-0.001"
}

test "a limit's row names the first condition that prints the greatest figure" {
  // The lift on `a` is -0.27 N as usual, and 0 N when it's dry. Both print as 0.
  printed = report_on("""
    wall a 0 0 3
    wall b 4 0 3
    wall c 0 4 3
    cord 1 a b c a
    weight 0.1
    condition dry weight 0
    condition tight tension 600
    condition tighter tension 600.001
    limit lift 0 a
    limit pull 3393 a
    """)
  expect rows_of(printed, "Limits").map(row => row.join(" "))
    == ["lift a 0 0 usual", "pull a 3393 3394 tight OVER"]
}
