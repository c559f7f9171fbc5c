// Which parts of the canopy matter to the people below: the nodes that have to clear their heads,
// and the drains and places on the rim whose runoff would reach their seats.
import ./design { Design, Height, Seating }
import ./drainage
import ./geometry { Link, Polygon, Segment, rounding, touching }
import ./junctions { Junction, is_surveyed }
import ./plan { Loop, Plan, can_drip, is_in_cloth }
import ./spills { Eave }

// Cloth is never lower than the lowest corner of its panel, so only nodes have to be measured.
pub data Zone { name: Text, needed: Height, nodes: List<Size> }

fn reaches_over(plan: Plan, cord: Link, area: Polygon) -> Bool {
  area.gap_to(cord.segment(plan.points)) < touching
}

fn covers(plan: Plan, panel: Loop, area: Polygon) -> Bool {
  panel.sides().any(side => reaches_over(plan, side, area))
    or panel.outline(plan.points).surrounds(area.corners[0])
}

spec fn is_corner_over(plan: Plan, panels: [Loop], area: Polygon, node: Size) -> Bool {
  any panel in panels { covers(plan, panel, area) and panel.nodes.has(node) }
}

spec fn is_end_over(plan: Plan, cords: [Link], area: Polygon, node: Size) -> Bool {
  any cord in cords {
    reaches_over(plan, cord, area) and (node == cord.from or node == cord.to)
  }
}

// A guy cord has no panel, but it's on the rim.
pub spec fn is_over(plan: Plan, area: Polygon, node: Size) -> Bool {
  is_corner_over(plan, plan.panels, area, node) or is_end_over(plan, plan.rim.sides(), area, node)
}

fn corners_over(plan: Plan, area: Polygon) -> List<Size> {
  claim every node: Size {
    result.has(node) == is_corner_over(plan, plan.panels, area, node)
  }

  var nodes = List<Size>()
  for panel in plan.panels {
    if covers(plan, panel, area) { nodes.extend(panel.nodes) }
  }

  nodes
}

fn ends_over(plan: Plan, cords: [Link], area: Polygon) -> List<Size> {
  claim every node: Size { result.has(node) == is_end_over(plan, cords, area, node) }

  var nodes = List<Size>()
  for at, cord in cords {
    invariant every node: Size {
      nodes.has(node) == is_end_over(plan, cords[..at], area, node)
    }

    if reaches_over(plan, cord, area) { nodes.extend([cord.from, cord.to]) }
  }

  nodes
}

fn nodes_over(plan: Plan, area: Polygon) -> List<Size> {
  claim every node: Size { result.has(node) == is_over(plan, area, node) }

  Set.of(corners_over(plan, area) + ends_over(plan, plan.rim.sides(), area)).keys()
}

// A zone for each seating area, in order, and then one for all of the cloth.
pub spec fn are_zones(given: Design, plan: Plan, zones: [Zone]) -> Bool {
  zones.size == given.seating.size + 1 and every at, zone in zones {
    if at < given.seating.size {
      zone.needed == given.settings.headroom and every node: Size {
        zone.nodes.has(node) == is_over(plan, given.seating[at].outline, node)
      }
    } else {
      zone.needed == given.settings.clearance
        and every node: Size { zone.nodes.has(node) == is_in_cloth(plan, node) }
    }
  }
}

pub fn find_zones(given: Design, plan: Plan) -> List<Zone> {
  claim are_zones(given, plan, result)

  var zones = given.seating.map(area => Zone {
    name: area.name,
    needed: given.settings.headroom,
    nodes: nodes_over(plan, area.outline),
  })

  nodes = Set.of(plan.panels.flat_map(panel => panel.nodes)).keys()
  zones.push(Zone { name: "all the cloth", needed: given.settings.clearance, nodes })
  zones
}

// This doesn't rest on the zones.
pub spec fn has_headroom(given: Design, plan: Plan, heights: [Height]) -> Bool {
  every node: Size {
    (if is_in_cloth(plan, node) {
      node < heights.size and heights[node] >= given.settings.clearance
    })
      and every area in given.seating {
        if is_over(plan, area.outline, node) {
          node < heights.size and heights[node] >= given.settings.headroom
        }
      }
  }
}

pub spec fn clears(zones: [Zone], heights: [Height]) -> Bool {
  every zone in zones {
    every node in zone.nodes { node < heights.size and heights[node] >= zone.needed }
  }
}

pub proof fn zones_decide_headroom(given: Design, plan: Plan, zones: [Zone], heights: [Height]) {
  require are_zones(given, plan, zones)
  claim clears(zones, heights) == has_headroom(given, plan, heights)
}

// How a shape stands to the heights that its zones need, in micrometres. A node counts once for
// each zone that it's in.
pub data Headroom {
  least_spare: Int,  // This is negative if headroom is lacking.
  nodes_too_low: Int,
  shortfall: i128,  // all that those nodes lack, added up
}

pub fn measure_headroom(zones: [Zone], heights: [Height]) -> Headroom {
  var least_spare = Int.max_value(), nodes_too_low = 0, shortfall: i128 = 0
  for zone in zones {
    for node in zone.nodes {
      spare = heights[node] - zone.needed
      least_spare = min(least_spare, spare)
      if spare >= 0 { continue }
      nodes_too_low += 1
      shortfall -= spare
    }
  }

  Headroom { least_spare, nodes_too_low, shortfall }
}

pub table Cover | words: Str {
  whole         | "covered"
  edge          | "reaches the cloth's edge"
  open          | "uncovered"
}

pub fn cover_of(area: Seating, plan: Plan, junctions: [Junction]) -> Cover {
  if junctions.any(at => at.eaves.any(eave => reaches_over(plan, eave.cord, area.outline))) {
    return :edge
  }

  if plan.panels.any(panel => covers(plan, panel, area.outline)) { :whole } else { :open }
}

// A seating area that's within splashing distance of a drain, of a panel's corner on the rim, or of
// an eave beside that.
pub data Exposure { seating: Size, node: Size, eave: Eave? }

pub spec fn gets_water(plan: Plan, at: Exposure, heights: [Height], ends: [Size]) -> Bool {
  if at.eave is some(eave) {
    eave.spills(plan, heights)
  } else {
    at.node < ends.size and ends[at.node] == at.node
  }
}

// Cloth that slopes outward sheds water all along its edge, and not only at the knots.
pub fn Exposure.is_wet(self, plan: Plan, heights: [Height], ends: [Size]) -> Bool {
  claim result == gets_water(plan, self, heights, ends)

  if @eave is some(eave) { eave.spills(plan, heights) } else { ends[@node] == @node }
}

// Whether water that lands all along the line gets to the seats.
fn splashes(line: Segment, area: Seating, splash: F64) -> Bool {
  area.outline.gap_to(line) < max(splash - rounding, touching)
}

// Whether water that drips from the node would get to the seats. It lands on one point, which is
// measured as a line of no length, so that drips and spills have the same rule.
fn drip_reaches(plan: Plan, node: Size, area: Seating, splash: F64) -> Bool {
  splashes(Segment { from: plan.points[node], to: plan.points[node] }, area, splash)
}

// Whether water that spills over the eave would get to the seats.
fn spill_reaches(plan: Plan, eave: Eave, area: Seating, splash: F64) -> Bool {
  splashes(eave.cord.segment(plan.points), area, splash)
}

// Whether this is a drain, a corner on the rim or an eave beside one, within splashing distance.
spec fn is_exposed(given: Design, plan: Plan, junctions: [Junction], at: Exposure) -> Bool {
  at.node < junctions.size
    and junctions[at.node].can_drip()
    and junctions[at.node].is_in_cloth
    and at.seating < given.seating.size
    and if at.eave is some(eave) {
      (any other in junctions[at.node].eaves { identical(other, eave) })
        and spill_reaches(plan, eave, given.seating[at.seating], given.settings.splash)
    } else {
      drip_reaches(plan, at.node, given.seating[at.seating], given.settings.splash)
    }
}

spec fn lists(exposures: [Exposure], wanted: Exposure) -> Bool {
  any exposure in exposures { identical(exposure, wanted) }
}

pub spec fn are_exposures(
  given: Design,
  plan: Plan,
  junctions: [Junction],
  found: [Exposure],
) -> Bool {
  every at: Exposure { lists(found, at) == is_exposed(given, plan, junctions, at) }
}

pub fn find_exposures(given: Design, plan: Plan, junctions: [Junction]) -> List<Exposure> {
  claim are_exposures(given, plan, junctions, result)

  splash = given.settings.splash
  var exposures = List<Exposure>()
  for node, junction in junctions {
    invariant every at: Exposure {
      lists(exposures, at) == (is_exposed(given, plan, junctions, at) and at.node < node)
    }

    if not (junction.can_drip() and junction.is_in_cloth) { continue }
    for seating, area in given.seating {
      invariant every at: Exposure {
        lists(exposures, at)
          == (is_exposed(given, plan, junctions, at)
            and (at.node < node or (at.node == node and at.seating < seating)))
      }

      if drip_reaches(plan, node, area, splash) {
        exposures.push(Exposure { seating, node, eave: none })
      }

      spec before = exposures
      for done, eave in junction.eaves {
        invariant every at: Exposure {
          lists(exposures, at)
            == (lists(before, at)
              or (at.node == node
                and at.seating == seating
                and at.eave is some(listed)
                and spill_reaches(plan, listed, area, splash)
                and any other in junction.eaves[..done] { identical(other, listed) }))
        }

        if spill_reaches(plan, eave, area, splash) {
          exposures.push(Exposure { seating, node, eave })
        }
      }
    }
  }

  exposures
}

// Whether the node is a corner of a panel, and it drips on the seats or an eave beside it spills on
// them.
spec fn wets(
  given: Design,
  plan: Plan,
  junctions: [Junction],
  heights: [Height],
  ends: [Size],
  node: Size,
  seating: Size,
) -> Bool {
  node < junctions.size == ends.size
    and can_drip(plan, node)
    and is_in_cloth(plan, node)
    and seating < given.seating.size
    and ((ends[node] == node
        and drip_reaches(plan, node, given.seating[seating], given.settings.splash))
      or any eave in junctions[node].eaves {
        eave.spills(plan, heights)
          and spill_reaches(plan, eave, given.seating[seating], given.settings.splash)
      })
}

// This doesn't rest on the exposures.
pub spec fn keeps_guests_dry(
  given: Design,
  plan: Plan,
  junctions: [Junction],
  heights: [Height],
  ends: [Size],
) -> Bool {
  every node: Size {
    every seating: Size {
      not wets(given, plan, junctions, heights, ends, node, seating)
    }
  }
}

pub proof fn exposures_decide_wetness(
  given: Design,
  plan: Plan,
  junctions: [Junction],
  exposures: [Exposure],
  heights: [Height],
  ends: [Size],
) {
  require are_exposures(given, plan, junctions, exposures), junctions.size == ends.size
  require is_surveyed(plan, given.settings.fall, junctions)
  claim keeps_guests_dry(given, plan, junctions, heights, ends)
    == every at in exposures { not gets_water(plan, at, heights, ends) }

  prove every at in exposures {
    if gets_water(plan, at, heights, ends) {
      wets(given, plan, junctions, heights, ends, at.node, at.seating)
    }
  } by {
    prove lists(exposures, at)
  }

  prove every node: Size {
    every seating: Size {
      if wets(given, plan, junctions, heights, ends, node, seating) {
        any at in exposures { gets_water(plan, at, heights, ends) }
      }
    }
  } by {
    prove lists(exposures, Exposure { seating, node, eave: none })
      == is_exposed(given, plan, junctions, Exposure { seating, node, eave: none })
    prove every eave in junctions[node].eaves {
      lists(exposures, Exposure { seating, node, eave })
        == is_exposed(given, plan, junctions, Exposure { seating, node, eave })
    }
  }
}

// Whether water that falls from the node misses all of the seats.
pub spec fn drips_clear(given: Design, plan: Plan, node: Size) -> Bool {
  every area in given.seating { not drip_reaches(plan, node, area, given.settings.splash) }
}

// The water from each corner of each panel stops clear of the seats, wherever that is. This makes
// no exception for a guy's drip point.
pub spec fn cloth_drains_clear(given: Design, plan: Plan, ends: [Size]) -> Bool {
  every node, end in ends {
    if is_in_cloth(plan, node) { drips_clear(given, plan, end) }
  }
}

pub proof fn guys_hide_no_runoff(
  given: Design,
  plan: Plan,
  junctions: [Junction],
  heights: [Height],
  ends: [Size],
) {
  require is_surveyed(plan, given.settings.fall, junctions)
  require drainage.is_traced(plan, junctions, heights, ends)
  claim if keeps_guests_dry(given, plan, junctions, heights, ends)
      and (every end in ends { can_drip(plan, end) }) {
    cloth_drains_clear(given, plan, ends)
  }

  prove every node: Size {
    if node < ends.size and is_in_cloth(plan, node) { is_in_cloth(plan, ends[node]) }
  } by {
    drainage.ends_on_cloth(plan, given.settings.fall, junctions, heights, ends, node)
  }
}
