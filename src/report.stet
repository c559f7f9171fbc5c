// Writes the report for the tent maker.
import unicode
import ./canopy { Canopy, Shape }
import ./design { metres }
import ./forces { Forces }
import ./gear
import ./guests { Zone }
import ./outlets { Outlet }
import ./search { Outcome }
import ./wedding { Trial, Wedding }

// Rounding first, and adding 0, keeps a tiny negative number from printing as -0.000.
fn fixed(value: F64, places: Int) -> Text { (value.round_to(places) + 0.0).to_fixed(places) }

// Heights are rounded down, so one that's just too low never prints as enough.
fn height_text(height: Int) -> Text { fixed(metres(height.floor_div(1000) * 1000), 3) }

// Each heading that starts with > is a column of numbers, and is aligned right.
fn section(title: Str, headings: [Str], rows: [List<Text>]) -> Text {
  if rows.is_empty() { return "" }
  alignments: List<unicode.Align> =
    headings.map(h => if h.starts_with(">") { :right } else { :left })
  top: List<Text> = headings.map(heading => heading.trim_prefix(">"))
  "\n{title}\n{unicode.format_table([top] + rows, alignments)}"
}

fn faults(shapes: [Shape]) -> Text {
  var found = List<Text>()
  if shapes.any(shape => shape.would_pool()) { found.push("water would pool") }
  if shapes.any(shape => shape.is_too_low) { found.push("there's too little headroom") }
  if shapes.any(shape => shape.wets_guests) { found.push("runoff lands on the guests") }
  if shapes.any(shape => shape.limits_exceeded > 0) { found.push("a limit is exceeded") }
  found.join("; ")
}

fn verdict(trial: Trial) -> Text {
  claim result.starts_with("READY") == trial.is_ready()

  if trial.is_ready() {
    "READY: no hollows, enough headroom, and no runoff on the guests.\n"
  } else {
    "NOT READY: {faults(trial.shapes)}.\n"
  }
}

fn how_it_was_found(wedding: Wedding, outcome: Outcome) -> Text {
  proved require search.is_honest(wedding, outcome)
  claim if succeeds and result.starts_with("None") { search.none_work(wedding) }

  moved = outcome.trial.poles_moved().with_noun("pole", "poles")
  count = outcome.tried.with_commas()
  if outcome.trial.is_ready() {
    if outcome.tried == 1 { return "The poles work at their first heights.\n" }
    extent = if outcome.tried_all { "all {count} choices of heights" } else { "{count} tries" }
    "At the poles' first heights, {faults(wedding.first_trial().shapes)}.\nThe best of {extent} changes {moved}.\n"
  } else if outcome.tried_all {
    "None of the available pole heights work. This is the nearest miss, which changes {moved}.\n"
  } else if outcome.tried == 1 {
    "Only the poles' first heights were tried.\n"
  } else {
    "This is the nearest miss in {count} tries, and changes {moved}. A higher --tries may do better.\n"
  }
}

fn place(canopy: Canopy, shape: Shape, node: Size) -> List<Text> {
  at = canopy.plan.points[node]
  [canopy.given.names[node], fixed(at.x, 3), fixed(at.y, 3), height_text(shape.heights()[node])]
}

fn anchors(canopy: Canopy, shape: Shape, measured: Forces) -> Text {
  rows = List.filled_by(canopy.given.anchors.size, node => {
    anchor = canopy.given.anchors[node]
    pull = measured.pulls[node]
    was: Text = if shape.choice[node] == 0 { "" } else { height_text(anchor.heights[0]) }
    start: List<Text> = [
      canopy.given.names[node],
      anchor.kind.name,
      height_text(shape.heights()[node]),
      was,
    ]
    figures = [measured.figure(:pull, node), pull.x, pull.y, measured.figure(:lift, node)]
    start + figures.map(newtons => fixed(newtons, 0))
  })

  headings = ["anchor", "kind", ">height", ">was", ">pull", ">east", ">north", ">up"]
  section("Anchors (m, N)", headings, rows)
}

fn headroom_row(canopy: Canopy, shape: Shape, zone: Zone, cover: Str) -> List<Text> {
  needed = height_text(zone.needed)
  node = zone.nodes.min_by(node => shape.heights()[node])
    else return [zone.name, "-", needed, "-", cover]
  note: Text = if shape.heights()[node] < zone.needed { "TOO LOW" } else { cover }
  [zone.name, height_text(shape.heights()[node]), needed, canopy.given.names[node], note]
}

fn headroom(canopy: Canopy, shape: Shape) -> Text {
  rows = List.filled_by(canopy.zones.size, at => {
    cover =
      canopy.given.seating.get(at).map(area => guests.cover_of(area, canopy.plan, canopy.junctions))
    headroom_row(canopy, shape, canopy.zones[at], cover?.words else "")
  })

  section("Headroom (m)", ["under", ">lowest", ">needed", "at"], rows)
}

fn runoff(canopy: Canopy, shape: Shape, found: [Outlet]) -> Text {
  var hollows = List<List<Text>>(), drips = List<List<Text>>()
  for outlet in found {
    row = place(canopy, shape, outlet.node) + ["{outlet.node_count}", fixed(outlet.area, 2)]
    match outlet.kind {
      :hollow(depth) => hollows.push(row + [fixed(metres(depth), 3)])
      :guy_drip => drips.push(row + ["no cloth drains here"])
      :drip([]) => drips.push(row + ["clear of the guests"])
      :drip(wets) =>
        drips.push(row + ["ON {wets.map(at => canopy.given.seating[at].name).join(", ")}"])
    }
  }

  columns: List<Str> = ["at", ">x", ">y", ">height", ">nodes", ">area"]
  section("Hollows (m, m²)", columns + [">depth"], hollows)
    + section("Drip points (m, m²)", columns + ["lands"], drips)
}

fn level_panels(canopy: Canopy, shape: Shape) -> Text {
  rows: List<List<Text>> = shape.level_panels.map(at => {
    panel = canopy.plan.panels[at]
    corners = panel.nodes.map(node => canopy.given.names[node]).join(" ")
    [corners, fixed(panel.outline(canopy.plan.points).signed_area(), 2)]
  })

  section("Panels too level to drain (m²)", ["corners", ">area"], rows)
}

fn level_cords(canopy: Canopy, shape: Shape) -> Text {
  rows: List<List<Text>> =
    shape.level_cords.map(cord => [canopy.given.names[cord.from], canopy.given.names[cord.to]])
  section("Cords too level to drain", ["from", "to"], rows)
}

fn cords(canopy: Canopy, measured: Forces) -> Text {
  var rows: List<List<Text>> = List.filled_by(measured.cords.size, at => {
    ends = canopy.given.cords[at].ends
    [
      canopy.given.names[ends.from],
      canopy.given.names[ends.to],
      fixed(measured.cords[at].length, 3),
      fixed(measured.figure(:cord, at), 0),
    ]
  })

  rows.push(["total", "", fixed(measured.cords.sum(cord => cord.length), 3)])
  section("Cords (m, N)", ["from", "to", ">length", ">tension"], rows)
}

fn nodes(canopy: Canopy, shape: Shape, outlet_of: [Size]) -> Text {
  rows = List.filled_by(outlet_of.size, node => {
    outlet = outlet_of[node]
    kind = if canopy.junctions[outlet].can_drip() { "drip point" } else { "hollow" }
    place(canopy, shape, node) + ["{kind} {canopy.given.names[outlet]}"]
  })

  section("Nodes (m)", ["node", ">x", ">y", ">height", "drains to"], rows)
}

fn conditions(wedding: Wedding, shapes: [Shape], shown: Size) -> Text {
  if wedding.given.conditions.is_empty() { return "" }
  rows: List<List<Text>> = List.filled_by(shapes.size, at => {
    found: Text = if shapes[at].is_ready() { "ready" } else { faults(shapes[at..at + 1]) }
    spare = guests.measure_headroom(wedding.canopies[at].zones, shapes[at].heights()).least_spare
    [wedding.conditions[at].name, height_text(spare), found]
  })

  "The tables are for {wedding.conditions[shown].name}.\n"
    + section("Conditions (m)", ["condition", ">spare", "verdict"], rows)
}

// `measured` has the forces in each condition.
fn limits(wedding: Wedding, measured: [Forces]) -> Text {
  rows: List<List<Text>> = wedding.given.limits.map(limit => {
    figures = measured.map(found => found.figure(limit.kind, limit.at))
    var worst = 0
    for at, figure in figures {
      if figure > figures[worst] { worst = at }
    }

    note: Text = if gear.is_exceeded(limit, measured[worst]) { "OVER" } else { "" }
    [
      limit.kind.name,
      limit.on,
      "{limit.allowed}",
      fixed(figures[worst], 0),
      wedding.conditions[worst].name,
      note,
    ]
  })

  section("Limits (N)", ["limit", "on", ">allowed", ">greatest", "in"], rows)
}

// The tables that describe one condition.
fn tables(canopy: Canopy, shape: Shape, measured: Forces) -> Text {
  proved require shape.is_sound(canopy)

  outlet_of = outlets.assign(canopy, shape)
  anchors(canopy, shape, measured)
    + headroom(canopy, shape)
    + level_panels(canopy, shape)
    + level_cords(canopy, shape)
    + runoff(canopy, shape, outlets.describe(canopy, shape, outlet_of))
    + cords(canopy, measured)
    + nodes(canopy, shape, outlet_of)
}

// `picked` is the condition that the tent maker wants the tables for, if he named one.
pub fn write(wedding: Wedding, outcome: Outcome, picked: Size? = none) -> Text {
  proved require search.is_honest(wedding, outcome)
  claim if succeeds { result.starts_with("READY") == outcome.trial.is_ready() }
  claim if succeeds { result.starts_with("READY") == outcome.trial.is_fit(wedding) }

  shapes = outcome.trial.shapes

  // This checks the balance of every condition, and not only of the one that's shown.
  measured =
    List.filled_by(shapes.size, at => forces.measure(wedding.canopies[at], shapes[at].elevation))
  shown = picked else shapes.find_where(shape => not shape.is_ready()) else 0
  verdict(outcome.trial)
    + how_it_was_found(wedding, outcome)
    + conditions(wedding, shapes, shown)
    + limits(wedding, measured)
    + tables(wedding.canopies[shown], shapes[shown], measured[shown])
}
