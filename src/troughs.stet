// Finds level valleys. Water stands along a level cord unless the cloth beside it falls away, even
// if it drains from both of the cord's ends.
import ./banks { Bank, Corner }
import ./design { Design, Height }
import ./drainage { Drop }
import ./geometry { Link }
import ./plan { Plan }

// A cord with cloth on both sides. `right` is the bank of the reversed cord.
pub data Seam { cord: Link, run: F64, least_drop: Drop, left: Bank, right: Bank }

pub fn find_seams(given: Design, plan: Plan) -> List<Seam> {
  var places = Map<Link, (Size, Size)>()
  for index, panel in plan.panels {
    for at in 0..panel.nodes.size { places[panel.side(at)] = (index, at) }
  }

  var seams = List<Seam>()
  for cord in given.cords {
    (left, left_at) = places.get(cord.ends) else continue
    (right, right_at) = places.get(cord.ends.reversed()) else continue
    seams.push(Seam {
      cord: cord.ends,
      run: cord.ends.segment(plan.points).length(),
      least_drop: drainage.least_drop(plan, cord.ends, given.settings.fall),
      left: Bank(plan, plan.panels[left], left_at),
      right: Bank(plan, plan.panels[right], right_at),
    })
  }

  seams
}

// By how much the cloth falls away more steeply than it has to, in micrometres for each metre.
fn spare_fall(corner: Corner, cord: Link, heights: [Height], needed: F64) -> F64 {
  (-corner.rise(cord, heights) - max((needed * corner.depth).round(), 1.0)) / corner.depth
}

// The spare fall at the cord's start and at its end.
fn spare_falls(bank: Bank, cord: Link, heights: [Height], needed: F64) -> (F64, F64) {
  most = bank.facing.map(corner => spare_fall(corner, cord, heights, needed)) else F64.infinity()
  (
    min(spare_fall(bank.start, cord, heights, needed), most),
    min(spare_fall(bank.end, cord, heights, needed), most),
  )
}

// Each pair is one side's spare fall at the cord's start and at its end, and changes evenly between
// them. In a twisted valley, one side may drain the first part of the cord and the other the rest.
fn drains_all_along(one: (F64, F64), other: (F64, F64)) -> Bool {
  one.0 >= 0.0 and (one.1 >= 0.0 or (other.1 >= 0.0 and one.0 * other.1 >= one.1 * other.0))
}

// Whether the cord is level, and along some of it the cloth falls away on neither side.
pub fn Seam.holds_water(self, heights: [Height], fall: F64) -> Bool {
  drop = (heights[@cord.from] - heights[@cord.to]).abs()
  if drop >= @least_drop { return false }

  // What slope the cord has counts toward the cloth's, so less is needed across it.
  needed = max((fall * 1e6).powi(2) - (F64(drop) / @run).powi(2), 0.0).sqrt()
  left = spare_falls(@left, @cord, heights, needed)
  (right_at_end, right_at_start) = spare_falls(@right, @cord.reversed(), heights, needed)
  right = (right_at_start, right_at_end)
  not drains_all_along(left, right) and not drains_all_along(right, left)
}
