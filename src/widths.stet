// How wide the panels are. Only knots sag here, so a panel wider than `span` can't be judged.
import ./geometry { Link }
import ./plan { Plan }

// The distance in plan between two nodes, to the nearest millimetre.
fn millimetres_apart(plan: Plan, from: Size, to: Size) -> Int {
  length = Link { from, to }.segment(plan.points).length()
  (length * 1000.0).round().to_int() else panic("places have a range")
}

pub spec fn are_within(plan: Plan, span: Int) -> Bool {
  every panel in plan.panels {
    every from in panel.nodes {
      every to in panel.nodes { millimetres_apart(plan, from, to) <= span }
    }
  }
}
