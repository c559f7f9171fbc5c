// Which parts of the canopy matter to the people below: the nodes that have to clear their heads,
// and the places on the rim whose runoff would reach their seats.
import ./design { Design, Height, Seating }
import ./drainage { Eave, Junction }
import ./geometry { Link, Polygon, Segment, touching }
import ./plan { Loop, Plan }

// Cloth is never lower than the lowest corner of its panel, so only nodes have to be measured.
pub data Zone { name: Text, needed: Height, nodes: List<Size> }

fn reaches_over(plan: Plan, cord: Link, area: Polygon) -> Bool {
  area.gap_to(cord.segment(plan.points)) < touching
}

fn covers(plan: Plan, panel: Loop, area: Polygon) -> Bool {
  panel.sides().any(side => reaches_over(plan, side, area))
    or panel.outline(plan.points).surrounds(area.corners[0])
}

fn nodes_over(plan: Plan, area: Polygon) -> List<Size> {
  cloth = plan.panels.filter(panel => covers(plan, panel, area)).flat_map(panel => panel.nodes)

  // A guy cord has no panel, but it's on the rim.
  cords = plan.rim.sides().filter(side => reaches_over(plan, side, area))
  Set.of(cloth + cords.flat_map(cord => [cord.from, cord.to])).keys()
}

// A zone for each seating area, in order, and then one for all of the cloth.
pub fn find_zones(given: Design, plan: Plan) -> List<Zone> {
  var zones = given.seating.map(area => Zone {
    name: area.name,
    needed: given.settings.headroom,
    nodes: nodes_over(plan, area.outline),
  })

  nodes = Set.of(plan.panels.flat_map(panel => panel.nodes)).keys()
  zones.push(Zone { name: "all the cloth", needed: given.settings.clearance, nodes })
  zones
}

pub table Cover | words: Str {
  whole         | "covered"
  edge          | "reaches the cloth's edge"
  open          | "uncovered"
}

pub fn cover_of(area: Seating, plan: Plan, junctions: [Junction]) -> Cover {
  if junctions.any(at => at.eaves.any(eave => reaches_over(plan, eave.cord, area.outline))) {
    return :edge
  }

  if plan.panels.any(panel => covers(plan, panel, area.outline)) { :whole } else { :open }
}

// A seating area that's within splashing distance of a node on the rim, or of an eave beside it.
pub data Exposure { seating: Size, node: Size, eave: Eave? }

// Cloth that slopes outward sheds water all along its edge, and not only at the knots.
pub fn Exposure.is_wet(self, heights: [Height], ends: [Size]) -> Bool {
  if @eave is some(eave) { eave.spills(heights) } else { ends[@node] == @node }
}

pub fn find_exposures(given: Design, plan: Plan, junctions: [Junction]) -> List<Exposure> {
  reach = max(given.settings.splash, touching)
  var exposures = List<Exposure>()
  for node, junction in junctions {
    if not junction.is_on_rim { continue }
    spot = Segment { from: plan.points[node], to: plan.points[node] }
    for seating, area in given.seating {
      if area.outline.gap_to(spot) < reach {
        exposures.push(Exposure { seating, node, eave: none })
      }

      for eave in junction.eaves {
        if area.outline.gap_to(eave.cord.segment(plan.points)) < reach {
          exposures.push(Exposure { seating, node, eave })
        }
      }
    }
  }

  exposures
}
