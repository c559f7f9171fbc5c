// Finds the cords that are too level to drain. Water stands along a cord that doesn't fall, even if
// both of its ends drain, unless the cloth beside it falls away.
import ./banks { Bank }
import ./design { Cord, Design, Height }
import ./geometry { Link }
import ./plan { Loop, Plan }
import ./slopes { Drop }

// A cord with cloth on both sides. `right` is the bank of the reversed cord.
pub data Seam { cord: Link, least_drop: Drop, left: Bank, right: Bank }

spec fn is_side_of(panel: Loop, count: Int, cord: Link) -> Bool {
  any at: Size {
    at < count and at < panel.nodes.size and panel.side(at) == cord
  }
}

spec fn has_cloth_on_left(panels: [Loop], cord: Link) -> Bool {
  any panel in panels { is_side_of(panel, panel.nodes.size, cord) }
}

// For each side of a panel, which panel that is and which of its sides.
fn index_sides(panels: [Loop]) -> Map<Link, (Size, Size)> {
  claim every cord: Link { result.has(cord) == has_cloth_on_left(panels, cord) }

  var places = Map<Link, (Size, Size)>()
  for index, panel in panels {
    for at in 0..panel.nodes.size {
      invariant every cord: Link {
        places.has(cord)
          == (has_cloth_on_left(panels[..index], cord) or is_side_of(panel, at, cord))
      }

      places[panel.side(at)] = (index, at)
    }
  }

  places
}

// Each of these cords that has cloth on both sides has a seam, with the drop that `fall` asks.
pub spec fn has_every_seam(cords: [Cord], plan: Plan, fall: F64, seams: [Seam]) -> Bool {
  every cord in cords {
    if has_cloth_on_left(plan.panels, cord.ends)
        and has_cloth_on_left(plan.panels, cord.ends.reversed()) {
      any seam in seams {
        seam.cord == cord.ends and seam.least_drop == slopes.least_drop(plan, cord.ends, fall)
      }
    }
  }
}

pub fn find_seams(given: Design, plan: Plan) -> List<Seam> {
  claim has_every_seam(given.cords, plan, given.settings.fall, result)

  places = index_sides(plan.panels)
  var seams = List<Seam>()
  for cord in given.cords {
    (left, left_at) = places.get(cord.ends) else continue
    (right, right_at) = places.get(cord.ends.reversed()) else continue
    seams.push(Seam {
      cord: cord.ends,
      least_drop: slopes.least_drop(plan, cord.ends, given.settings.fall),
      left: Bank(plan, left, left_at),
      right: Bank(plan, right, right_at),
    })
  }

  seams
}

// The spare fall at the cord's start and at its end. A bank that isn't ruled drains all of the cord
// or none of it.
fn spare_falls(plan: Plan, bank: Bank, cord: Link, heights: [Height], needed: F64) -> (F64, F64) {
  if bank.is_ruled {
    (bank.start.spare_fall(cord, heights, needed), bank.end.spare_fall(cord, heights, needed))
  } else if bank.falls_away(plan, cord, heights, needed) {
    (0.0, 0.0)
  } else {
    (-1.0, -1.0)
  }
}

// Each pair is one side's spare fall at the cord's start and at its end, and changes evenly between
// them. Where the cloth twists, one side may drain the first part of the cord and the other the
// rest.
fn drains_all_along(one: (F64, F64), other: (F64, F64)) -> Bool {
  one.0 >= 0.0 and (one.1 >= 0.0 or (other.1 >= 0.0 and one.0 * other.1 >= one.1 * other.0))
}

// Whether the cloth falls away from all of the cord, on one side or the other.
fn Seam.sheds_sideways(self, plan: Plan, heights: [Height], fall: F64) -> Bool {
  needed = slopes.needed_across(plan, @cord, heights, fall)
  left = spare_falls(plan, @left, @cord, heights, needed)
  (right_at_end, right_at_start) = spare_falls(plan, @right, @cord.reversed(), heights, needed)
  right = (right_at_start, right_at_end)
  drains_all_along(left, right) or drains_all_along(right, left)
}

pub spec fn has_no_level_cord(plan: Plan, seams: [Seam], heights: [Height], fall: F64) -> Bool {
  every seam in seams {
    seam.cord.from < heights.size
      and seam.cord.to < heights.size
      and ((heights[seam.cord.from] - heights[seam.cord.to]).abs() >= seam.least_drop
        or seam.sheds_sideways(plan, heights, fall))
  }
}

// The cords that water stands along.
pub fn find(plan: Plan, seams: [Seam], heights: [Height], fall: F64) -> List<Link> {
  claim result.is_empty() == has_no_level_cord(plan, seams, heights, fall)

  var level = List<Link>()
  for seam in seams {
    is_level = (heights[seam.cord.from] - heights[seam.cord.to]).abs() < seam.least_drop
    if is_level and not seam.sheds_sideways(plan, heights, fall) { level.push(seam.cord) }
  }

  level
}
