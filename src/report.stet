// Writes the report for the tent maker.
import unicode
import ./canopy { Canopy, Shape }
import ./design { Height, metres }
import ./forces { Forces }
import ./gear
import ./guests { Zone }
import ./outlets { Outlet }
import ./search { Outcome }
import ./wedding { Trial, Wedding }

// Rounding first, and adding 0, keeps a tiny negative number from printing as -0.000.
fn fixed(value: F64, places: Int) -> Text { (value.round_to(places) + 0.0).to_fixed(places) }

// Heights are rounded down, so one that's just too low never prints as enough.
fn height_text(height: Int) -> Text { fixed(metres(height.floor_div(1000) * 1000), 3) }

// Each heading that starts with > is a column of numbers, and is aligned right.
fn section(title: Str, headings: [Str], rows: [List<Text>]) -> Text {
  if rows.is_empty() { return "" }
  alignments: List<unicode.Align> =
    headings.map(h => if h.starts_with(">") { :right } else { :left })
  top: List<Text> = headings.map(heading => heading.trim_prefix(">"))
  "\n{title}\n{unicode.format_table([top] + rows, alignments)}"
}

fn faults(shapes: [Shape]) -> Text {
  var found = List<Text>()
  if shapes.any(shape => shape.would_pool()) { found.push("water would pool") }
  if shapes.any(shape => shape.is_too_low) { found.push("there's too little headroom") }
  if shapes.any(shape => shape.wets_guests) { found.push("runoff lands on the guests") }
  if shapes.any(shape => shape.limits_exceeded > 0) { found.push("a limit is exceeded") }
  found.join("; ")
}

fn verdict(trial: Trial) -> Text {
  claim result.starts_with("READY") == trial.is_ready()

  if trial.is_ready() {
    "READY: no hollows, enough headroom, and no runoff on the guests.\n"
  } else {
    "NOT READY: {faults(trial.shapes)}.\n"
  }
}

fn how_it_was_found(event: Wedding, outcome: Outcome) -> Text {
  proved require search.is_honest(event, outcome)
  claim if succeeds and result.starts_with("None") { search.none_work(event) }

  moved = outcome.trial.choice.count(index => index != 0).with_noun("pole", "poles")
  count = outcome.tried.with_commas()
  if outcome.trial.is_ready() {
    if outcome.tried == 1 { return "The poles work at their first heights.\n" }
    extent = if outcome.tried_all { "all {count} choices of heights" } else { "{count} tries" }
    "At the poles' first heights, {faults(event.first_trial().shapes)}.\nThe best of {extent} changes {moved}.\n"
  } else if outcome.tried_all {
    "None of the available pole heights work. This is the nearest miss, which changes {moved}.\n"
  } else if outcome.tried == 1 {
    "Only the poles' first heights were tried.\n"
  } else {
    "This is the nearest miss in {count} tries, and changes {moved}. A higher --tries may do better.\n"
  }
}

fn place(net: Canopy, shape: Shape, node: Size) -> List<Text> {
  at = net.plan.points[node]
  [net.given.names[node], fixed(at.x, 3), fixed(at.y, 3), height_text(shape.heights[node])]
}

fn anchors(net: Canopy, shape: Shape, measured: Forces) -> Text {
  rows = List.filled_by(net.given.anchors.size, node => {
    anchor = net.given.anchors[node]
    pull = measured.pulls[node]
    was: Text = if shape.choice[node] == 0 { "" } else { height_text(anchor.heights[0]) }
    start: List<Text> = [
      net.given.names[node],
      anchor.kind.name,
      height_text(shape.heights[node]),
      was,
    ]
    figures = [measured.figure(:pull, node), pull.x, pull.y, measured.figure(:lift, node)]
    start + figures.map(newtons => fixed(newtons, 0))
  })

  headings = ["anchor", "kind", ">height", ">was", ">pull", ">east", ">north", ">up"]
  section("Anchors (m, N)", headings, rows)
}

fn headroom_row(net: Canopy, shape: Shape, zone: Zone, cover: Str) -> List<Text> {
  needed = height_text(zone.needed)
  node =
    zone.nodes.min_by(node => shape.heights[node]) else return [zone.name, "-", needed, "-", cover]
  note: Text = if shape.heights[node] < zone.needed { "TOO LOW" } else { cover }
  [zone.name, height_text(shape.heights[node]), needed, net.given.names[node], note]
}

fn headroom(net: Canopy, shape: Shape) -> Text {
  rows = List.filled_by(net.zones.size, at => {
    cover = net.given.seating.get(at).map(area => guests.cover_of(area, net.plan, net.junctions))
    headroom_row(net, shape, net.zones[at], cover?.words else "")
  })

  section("Headroom (m)", ["under", ">lowest", ">needed", "at"], rows)
}

fn runoff(net: Canopy, shape: Shape, found: [Outlet]) -> Text {
  var hollows = List<List<Text>>(), drips = List<List<Text>>()
  for outlet in found {
    row = place(net, shape, outlet.node) + ["{outlet.node_count}", fixed(outlet.area, 2)]
    match outlet.kind {
      :hollow(depth) => hollows.push(row + [fixed(metres(depth), 3)])
      :guy_drip => drips.push(row + ["no cloth drains here"])
      :drip([]) => drips.push(row + ["clear of the guests"])
      :drip(wets) =>
        drips.push(row + ["ON {wets.map(at => net.given.seating[at].name).join(", ")}"])
    }
  }

  columns: List<Str> = ["at", ">x", ">y", ">height", ">nodes", ">area"]
  section("Hollows (m, m²)", columns + [">depth"], hollows)
    + section("Drip points (m, m²)", columns + ["lands"], drips)
}

fn level_panels(net: Canopy, shape: Shape) -> Text {
  rows: List<List<Text>> = shape.level_panels.map(at => {
    panel = net.plan.panels[at]
    corners = panel.nodes.map(node => net.given.names[node]).join(" ")
    [corners, fixed(panel.outline(net.plan.points).signed_area(), 2)]
  })

  section("Panels too level to drain (m²)", ["corners", ">area"], rows)
}

fn level_cords(net: Canopy, shape: Shape) -> Text {
  rows: List<List<Text>> =
    shape.level_cords.map(cord => [net.given.names[cord.from], net.given.names[cord.to]])
  section("Cords too level to drain", ["from", "to"], rows)
}

fn cords(net: Canopy, measured: Forces) -> Text {
  var rows: List<List<Text>> = List.filled_by(measured.cords.size, at => {
    ends = net.given.cords[at].ends
    [
      net.given.names[ends.from],
      net.given.names[ends.to],
      fixed(measured.cords[at].length, 3),
      fixed(measured.figure(:cord, at), 0),
    ]
  })

  rows.push(["total", "", fixed(measured.cords.sum(cord => cord.length), 3)])
  section("Cords (m, N)", ["from", "to", ">length", ">tension"], rows)
}

fn nodes(net: Canopy, shape: Shape, outlet_of: [Size]) -> Text {
  rows = List.filled_by(outlet_of.size, node => {
    outlet = outlet_of[node]
    kind = if net.junctions[outlet].can_drip() { "drip point" } else { "hollow" }
    place(net, shape, node) + ["{kind} {net.given.names[outlet]}"]
  })

  section("Nodes (m)", ["node", ">x", ">y", ">height", "drains to"], rows)
}

// This is negative if headroom is lacking.
fn least_spare(net: Canopy, shape: Shape) -> Int {
  spares = net.zones.flat_map(zone => zone.nodes.map(node => shape.heights[node] - zone.needed))
  spares.min() else panic("there's some cloth")
}

fn conditions(event: Wedding, shapes: [Shape], shown: Size) -> Text {
  if event.given.conditions.is_empty() { return "" }
  rows: List<List<Text>> = List.filled_by(shapes.size, at => {
    found: Text = if shapes[at].is_ready() { "ready" } else { faults(shapes[at..at + 1]) }
    [event.conditions[at].name, height_text(least_spare(event.nets[at], shapes[at])), found]
  })

  "The tables are for {event.conditions[shown].name}.\n"
    + section("Conditions (m)", ["condition", ">spare", "verdict"], rows)
}

// `measured` has the forces in each condition.
fn limits(event: Wedding, measured: [Forces]) -> Text {
  rows: List<List<Text>> = event.given.limits.map(limit => {
    figures = measured.map(found => found.figure(limit.kind, limit.at))
    var worst = 0
    for at, figure in figures {
      if figure > figures[worst] { worst = at }
    }

    note: Text = if gear.is_exceeded(limit, measured[worst]) { "OVER" } else { "" }
    [
      limit.kind.name,
      limit.on,
      "{limit.allowed}",
      fixed(figures[worst], 0),
      event.conditions[worst].name,
      note,
    ]
  })

  section("Limits (N)", ["limit", "on", ">allowed", ">greatest", "in"], rows)
}

// The tables that describe one condition.
fn tables(net: Canopy, shape: Shape, measured: Forces) -> Text {
  proved require canopy.is_sound(net, shape)

  outlet_of = outlets.assign(net, shape)
  anchors(net, shape, measured)
    + headroom(net, shape)
    + level_panels(net, shape)
    + level_cords(net, shape)
    + runoff(net, shape, outlets.describe(net, shape, outlet_of))
    + cords(net, measured)
    + nodes(net, shape, outlet_of)
}

// `picked` is the condition that the tent maker wants the tables for, if he named one.
pub fn write(event: Wedding, outcome: Outcome, picked: Size? = none) -> Text {
  proved require search.is_honest(event, outcome)
  claim if succeeds { result.starts_with("READY") == outcome.trial.is_ready() }
  claim if succeeds {
    result.starts_with("READY") == wedding.is_fit(event, outcome.trial)
  }

  shapes = outcome.trial.shapes

  // This checks the balance of every condition, and not only of the one that's shown.
  measured = List.filled_by(shapes.size, at => forces.measure(event.nets[at], shapes[at].heights))
  shown = picked else shapes.find_where(shape => not shape.is_ready()) else 0
  verdict(outcome.trial)
    + how_it_was_found(event, outcome)
    + conditions(event, shapes, shown)
    + limits(event, measured)
    + tables(event.nets[shown], shapes[shown], measured[shown])
}
