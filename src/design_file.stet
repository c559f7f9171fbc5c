// Reads the text of a design. README.md describes the format.
import ./design {
  Anchor, AnchorKind, Condition, Cord, Design, Factor, Height, Limit, LimitKind, Mistake, Newtons,
  Seating, Settings,
}
import ./geometry { Link, Point, Polygon, point }

type Thousandths = Decimal(3)

// The range keeps a micrometre well above the rounding error of a position.
type Number = Thousandths where -100_000 <= it <= 100_000

table Setting | usual: Number {
  headroom    | 2.4
  clearance   | 2
  splash      | 0.5
  fall        | 1
  weight      | 10
  tension     | 500
  span        | 6
}

// The settings that a design, or one of its conditions, has set.
type Values = Map<Setting, Number>

// The nodes of cords, limits and drains are looked up last, so lines can come in any order.
data NamedCord { line: Int, from: Text, to: Text, tautness: Number }
data NamedLimit { line: Int, kind: LimitKind, nodes: List<Text>, allowed: Newtons }
data NamedDrain { line: Int, node: Text }

type Draft {
  taken: Set<Text> = Set(),
  anchors: List<(Text, Anchor)> = [],
  knots: List<Text> = [],
  cords: List<NamedCord> = [],
  seating: List<Seating> = [],
  settings: Values = Map(),
  conditions: Map<Text, Values> = Map(),
  limits: List<NamedLimit> = [],
  drains: List<NamedDrain> = [],
}

fn mistake(message: Str) -> Mistake { Mistake { message } }

fn on_line(line: Int, message: Str) -> Mistake { mistake("line {line}: {message}") }

fn read_number(word: Str) -> Number {
  if Thousandths.read(word) is some(value) and Number.of(value) is some(number) { return number }
  fail mistake("expected a number from -100000 to 100000 with up to 3 decimals, not '{word}'")
}

fn to_float(number: Number) -> F64 { F64(number.units) / 1000.0 }

fn to_height(number: Number) -> Height { number.units * 1000 }

fn read_point(x: Str, y: Str) -> Point { point(to_float(read_number(x)), to_float(read_number(y))) }

fn read_height(word: Str) -> Height {
  number = read_number(word)
  if number < 0 { fail mistake("the height {word} is below the ground") }
  to_height(number)
}

fn read_newtons(word: Str) -> Newtons {
  if Thousandths.read(word) is some(value)
      and value.units % 1000 == 0
      and Newtons.of(value.units / 1000) is some(newtons) {
    return newtons
  }

  fail mistake("expected a whole number of newtons from 0 to 100000, not '{word}'")
}

fn check_printable(name: Str) {
  if name.chars.any(c => c.is_unsafe_to_print()) { fail mistake("a name has a control character") }
}

fn Draft.take_name(edit self, name: Str) {
  check_printable(name)
  if @taken.has(name) { fail mistake("there's already a node called {name}") }
  @taken.add(name)
}

fn Draft.add_anchor(edit self, kind: AnchorKind, name: Str, at: Point, words: [Str]) {
  @take_name(name)
  var heights = List<Height>()
  for word in words {
    height = read_height(word)
    if heights.has(height) { fail mistake("the height {word} is listed twice") }
    heights.push(height)
  }

  @anchors.push((name, Anchor { kind, at, heights }))
}

fn Draft.add_cords(edit self, line: Int, tautness: Number, through: [Str]) {
  if tautness <= 0 {
    fail mistake("tautness has to be above 0, since a cord can only pull")
  }

  for index in 1..through.size {
    @cords.push(NamedCord { line, from: through[index - 1], to: through[index], tautness })
  }
}

fn Draft.add_seating(edit self, name: Str, words: [Str]) {
  if @seating.any(area => area.name == name) {
    fail mistake("there's already seating called {name}")
  }

  var corners = List<Point>()
  for index in 0..words.size by 2 { corners.push(read_point(words[index], words[index + 1])) }
  if corners is [a, b] { corners = [a, point(b.x, a.y), b, point(a.x, b.y)] }
  outline = Polygon { corners }
  if not outline.is_simple() {
    fail mistake("the outline of {name} crosses or touches itself")
  }

  @seating.push(Seating { name, outline })
}

fn set(edit values: Values, setting: Setting, value: Number) {
  if values.has(setting) { fail mistake("{setting.name} is set twice") }
  if setting is :tension | :span and value <= 0 { fail mistake("{setting.name} has to be above 0") }
  if value < 0 { fail mistake("{setting.name} can't be negative") }
  values[setting] = value
}

fn Draft.add_condition(edit self, name: Str, words: [Str]) {
  check_printable(name)
  if name == design.usual {
    fail mistake("{name} is the name for the design's own settings")
  }

  if @conditions.has(name) { fail mistake("there's already a condition called {name}") }
  var values: Values = Map()
  for at in 0..words.size by 2 {
    if Setting.from_name(words[at]) is some(setting) and setting is :weight | :tension | :splash {
      set(edit values, setting, read_number(words[at + 1]))
    } else {
      fail mistake("a condition can set weight, tension or splash, not '{words[at]}'")
    }
  }

  @conditions[name] = values
}

fn Draft.add_limits(edit self, line: Int, kind: LimitKind, allowed: Newtons, names: [Str]) {
  // A cord is named by two nodes, and an anchor by one.
  count = if kind is :cord { 2 } else { 1 }
  for at in 0..=names.size - count {
    @limits.push(NamedLimit { line, kind, nodes: names[at..at + count].map(name => name), allowed })
  }
}

fn Draft.add_line(edit self, line: Int, words: [Str]) {
  match words {
    [] => {}
    ["wall", name, x, y, _] => @add_anchor(:wall, name, read_point(x, y), words[4..])
    ["wall", ..] => fail mistake("expected wall NAME X Y HEIGHT")
    ["pole", name, x, y, _, ..] => @add_anchor(:pole, name, read_point(x, y), words[4..])
    ["pole", ..] => fail mistake("expected pole NAME X Y HEIGHT...")
    ["knots", _, ..] => for name in words[1..] {
      @take_name(name)
      @knots.push(name)
    }
    ["knots"] => fail mistake("expected knots NAME...")
    ["cord", tautness, _, _, ..] => @add_cords(line, read_number(tautness), words[2..])
    ["cord", ..] => fail mistake("expected cord TAUTNESS NODE NODE...")
    ["seating", name, _, _, _, _, ..] if words.size % 2 == 0 => @add_seating(name, words[2..])
    ["seating", ..] => fail mistake("expected seating NAME X Y X Y...")
    ["condition", name, _, _, ..] if words.size % 2 == 0 => @add_condition(name, words[2..])
    ["condition", ..] => fail mistake("expected condition NAME SETTING VALUE...")
    ["limit", "pull", newtons, _, ..] => @add_limits(line, :pull, read_newtons(newtons), words[3..])
    ["limit", "lift", newtons, _, ..] => @add_limits(line, :lift, read_newtons(newtons), words[3..])
    ["limit", "cord", newtons, _, _, ..] =>
      @add_limits(line, :cord, read_newtons(newtons), words[3..])
    ["limit", "pull" | "lift", ..] => fail mistake("expected limit {words[1]} NEWTONS ANCHOR...")
    ["limit", "cord", ..] => fail mistake("expected limit cord NEWTONS NODE NODE...")
    ["limit", ..] => fail mistake("expected limit pull, limit lift or limit cord")
    ["drain", _, ..] => for node in words[1..] { @drains.push(NamedDrain { line, node }) }
    ["drain"] => fail mistake("expected drain NODE...")
    [keyword, ..] => {
      setting = Setting.from_name(keyword) else fail mistake("a line can't begin with '{keyword}'")
      [_, value] = words else fail mistake("expected {keyword} NUMBER")
      set(edit @settings, setting, read_number(value))
    }
  }
}

fn Draft.value_of(self, setting: Setting, changes: Values) -> Number {
  changes.get(setting) else @settings.get(setting) else setting.usual
}

fn Draft.settings_with(self, changes: Values) -> Settings {
  Settings {
    headroom: to_height(@value_of(:headroom, changes)),
    clearance: to_height(@value_of(:clearance, changes)),
    splash: to_float(@value_of(:splash, changes)),
    fall: to_float(@value_of(:fall, changes)) / 100.0,
    weight: to_float(@value_of(:weight, changes)),
    tension: Factor(@value_of(:tension, changes).units),
    span: @value_of(:span, changes).units,
  }
}

fn find_node(nodes: Map<Text, Size>, line: Int, name: Str) -> Size {
  nodes.get(name) else fail on_line(line, "there's no node called {name}")
}

// A cord is the same whichever way it's written.
fn either_way(from: Size, to: Size) -> (Size, Size) { (min(from, to), max(from, to)) }

fn Draft.tie_cords(self, nodes: Map<Text, Size>) -> List<Cord> {
  var tied = Set<(Size, Size)>(), cords = List<Cord>()
  for cord in @cords {
    from = find_node(nodes, cord.line, cord.from)
    to = find_node(nodes, cord.line, cord.to)
    if from == to {
      fail on_line(cord.line, "a cord can't join {cord.from} to itself")
    }

    pair = either_way(from, to)
    if tied.has(pair) {
      fail on_line(cord.line, "{cord.from} and {cord.to} are already joined")
    }

    tied.add(pair)
    cords.push(Cord { ends: Link { from, to }, tautness: Factor(cord.tautness.units) })
  }

  cords
}

fn Draft.place_limits(self, nodes: Map<Text, Size>, cords: [Cord]) -> List<Limit> {
  var cord_at = Map<(Size, Size), Size>(), placed = Set<(LimitKind, Size)>(), limits = List<Limit>()
  for at, cord in cords { cord_at[either_way(cord.ends.from, cord.ends.to)] = at }
  for limit in @limits {
    on = limit.nodes.join(" ")
    found = limit.nodes.map(name => find_node(nodes, limit.line, name))
    at = match limit.kind {
      :cord => cord_at.get(either_way(found[0], found[1]))
        else fail on_line(limit.line, "no cord joins {limit.nodes.join(" and ")}")
      :pull | :lift if found[0] < @anchors.size => found[0]
      :pull | :lift => fail on_line(limit.line, "{on} is a knot, not a wall or a pole")
    }

    if placed.has((limit.kind, at)) {
      fail on_line(limit.line, "there's already a {limit.kind.name} limit on {on}")
    }

    placed.add((limit.kind, at))
    limits.push(Limit { kind: limit.kind, at, on, allowed: limit.allowed })
  }

  limits
}

fn Draft.place_drains(self, nodes: Map<Text, Size>) -> List<Size> {
  var placed = Set<Size>()
  for drain in @drains {
    node = find_node(nodes, drain.line, drain.node)
    if placed.has(node) {
      fail on_line(drain.line, "there's already a drain at {drain.node}")
    }

    placed.add(node)
  }

  placed.keys()
}

pub fn parse(text: Str) -> Design {
  var draft = Draft {}
  for index, line in text.trim_prefix("\u{feff}").lines() {
    (content, _) = line.cut('#')
    draft.add_line(index + 1, content.words().list()) catch e { fail on_line(index + 1, e.message) }
  }

  names = draft.anchors.map(((name, _)) => name) + draft.knots
  var nodes = Map<Text, Size>()
  for node, name in names { nodes[name] = node }
  cords = draft.tie_cords(nodes)
  limits = draft.place_limits(nodes, cords)
  drains = draft.place_drains(nodes)
  Design {
    names,
    anchors: draft.anchors.map(((_, anchor)) => anchor),
    cords,
    seating: draft.seating,
    settings: draft.settings_with(Map()),
    conditions: draft.conditions.map((name, changes) => Condition {
      name,
      settings: draft.settings_with(changes),
    }),
    limits,
    drains,
  }
}
