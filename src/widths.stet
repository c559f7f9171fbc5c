// How wide the panels are. Only knots sag here, so a panel wider than `span` can't be judged.
import ./design { Design, Mistake }
import ./geometry { Link }
import ./plan { Loop, Plan }

// The distance in plan between two nodes, to the nearest millimetre.
fn millimetres_apart(plan: Plan, from: Size, to: Size) -> Int {
  length = Link { from, to }.segment(plan.points).length()
  (length * 1000.0).round().to_int() else panic("places have a range")
}

pub spec fn are_within(plan: Plan, span: Int) -> Bool {
  every panel in plan.panels {
    every from in panel.nodes {
      every to in panel.nodes { millimetres_apart(plan, from, to) <= span }
    }
  }
}

// A panel's two furthest corners, and the distance between them.
data Width { from: Size, to: Size, millimetres: Int }

fn width_of(plan: Plan, panel: Loop) -> Width {
  claim panel.nodes.has(result.from) and panel.nodes.has(result.to)
  claim result.millimetres == millimetres_apart(plan, result.from, result.to)
  claim every from in panel.nodes {
    every to in panel.nodes { millimetres_apart(plan, from, to) <= result.millimetres }
  }

  first = panel.nodes[0]
  var widest = Width { from: first, to: first, millimetres: millimetres_apart(plan, first, first) }
  for from in panel.nodes {
    for to in panel.nodes {
      millimetres = millimetres_apart(plan, from, to)
      if millimetres > widest.millimetres { widest = Width { from, to, millimetres } }
    }
  }

  widest
}

fn in_metres(millimetres: Int) -> Text { (F64(millimetres) / 1000.0).to_fixed(3) }

pub fn check(given: Design, plan: Plan) {
  claim succeeds == are_within(plan, given.settings.span)

  span = given.settings.span
  too_wide =
    plan.panels.map(panel => width_of(plan, panel)).filter(width => width.millimetres > span)
  widest = too_wide.max_by(width => width.millimetres) else return
  count = too_wide.size.with_noun("panel is", "panels are")
  fault = "{count} too wide for a span of {in_metres(span)} m"
  from = given.names[min(widest.from, widest.to)]
  to = given.names[max(widest.from, widest.to)]
  worst = "the widest is {in_metres(widest.millimetres)} m from {from} to {to}"
  fail Mistake { message: "{fault}, and {worst}: add knots or raise span" }
}
