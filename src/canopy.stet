// Works out the canopy's shape for one choice of pole heights, and judges it.
import ./balance { Balance }
import ./design { Anchor, Design, Height, Mistake, metres }
import ./drainage
import ./forces { Rigging }
import ./gear
import ./geometry { Link }
import ./guests { Exposure, Zone }
import ./junctions { Junction, has_every_eave, is_surveyed, survey }
import ./level_cords { Seam }
import ./level_panels { Pan }
import ./plan { Plan, can_drip }
import ./slopes
import ./widths

// All that stays the same whichever heights the poles have.
pub type Canopy {
  pub readonly given: Design,
  pub readonly plan: Plan,
  pub readonly junctions: List<Junction>,
  pub readonly zones: List<Zone>,
  pub readonly exposures: List<Exposure>,
  balance: Balance,
  pans: List<Pan>,
  seams: List<Seam>,
  pub readonly loads: List<F64>,  // the upward force of the cloth on each node, in newtons
  pub readonly rigging: Rigging,
}
  claim plan.follows_cords(@given.cords, @plan.neighbours)
  claim plan.has_drains(@given, @plan)
  claim widths.are_within(@plan, @given.settings.span)
  claim is_surveyed(@plan, @given.settings.fall, @junctions)
  claim has_every_eave(@plan, @junctions)
  claim level_panels.are_pans(@plan, @given.settings.fall, @pans)
  claim level_cords.has_every_seam(@given.cords, @plan, @given.settings.fall, @seams)
  claim guests.are_zones(@given, @plan, @zones)
  claim guests.are_exposures(@given, @plan, @junctions, @exposures)

pub fn Canopy.new(take given: Design) -> Canopy {
  claim if succeeds { identical(result.given, old given) }

  equations = Balance(given)
  laid_out = Plan(given, equations)
  widths.check(given, laid_out)
  junctions = survey(laid_out, given.settings.fall)
  Canopy {
    zones: guests.find_zones(given, laid_out),
    exposures: guests.find_exposures(given, laid_out, junctions),
    pans: level_panels.find_pans(laid_out, given.settings.fall),
    seams: level_cords.find_seams(given, laid_out),
    loads: laid_out.areas.map(area => -area * given.settings.weight),
    rigging: Rigging(given, equations),
    given,
    plan: laid_out,
    junctions,
    balance: equations,
  }
}

// How high each node is, for one choice of pole heights.
pub data Elevation {
  heights: List<Height>,  // These are what's judged and printed.
  unrounded: List<F64>,   // The same in metres, as they were solved. Only tensions need these.
}

// Only `Canopy.shape` makes one, so its verdict always belongs to its heights.
pub type Shape {
  pub readonly choice: List<Size>,  // for each anchor, which of its heights it has
  pub readonly elevation: Elevation,
  pub readonly ends: List<Size>,  // for each node, the node at which its water stops
  pub readonly level_panels: List<Size>,
  pub readonly level_cords: List<Link>,  // those that water stands along
  pub readonly has_hollow: Bool,
  pub readonly is_too_low: Bool,
  pub readonly wets_guests: Bool,
  pub readonly limits_exceeded: Size,
}

pub fn Shape.heights(self) -> [Height] { @elevation.heights }

pub fn Shape.would_pool(self) -> Bool {
  @has_hollow or not @level_panels.is_empty() or not @level_cords.is_empty()
}

pub fn Shape.is_ready(self) -> Bool {
  not @would_pool() and not @is_too_low and not @wets_guests and @limits_exceeded == 0
}

pub spec fn uses_available_heights(anchors: [Anchor], heights: [Height]) -> Bool {
  anchors.size <= heights.size
    and every node, anchor in anchors { anchor.heights.has(heights[node]) }
}

// Each anchor has the height that was chosen for it.
pub spec fn stands_at(anchors: [Anchor], choice: [Size], heights: [Height]) -> Bool {
  anchors.size <= choice.size and anchors.size <= heights.size and every node, anchor in anchors {
    choice[node] < anchor.heights.size and heights[node] == anchor.heights[choice[node]]
  }
}

// One of the design's cords falls from the node by the design's `fall`.
spec fn can_drain(given: Design, laid_out: Plan, heights: [Height], from: Size) -> Bool {
  from < heights.size and any to: Size {
    to < heights.size
      and plan.are_joined(given.cords, from, to)
      and heights[from] - heights[to]
        >= slopes.least_drop(laid_out, Link { from, to }, given.settings.fall)
  }
}

// This doesn't rest on the trace, and only its crossings rest on the junctions.
pub spec fn has_no_dip(canopy: Canopy, heights: [Height]) -> Bool {
  canopy.plan.points.size == heights.size and every node: Size {
    node >= heights.size
      or can_drip(canopy.plan, node)
      or can_drain(canopy.given, canopy.plan, heights, node)
      or drainage.can_cross(canopy.plan, canopy.junctions[node], heights, node)
  }
}

// Whether a shape breaks none of the rules on pools, headroom, runoff and limits.
pub spec fn is_fit(canopy: Canopy, elevation: Elevation, ends: [Size]) -> Bool {
  heights = elevation.heights
  fall = canopy.given.settings.fall
  has_no_dip(canopy, heights)
    and level_panels.has_no_level_panel(canopy.plan, fall, heights)
    and level_cords.has_no_level_cord(canopy.plan, canopy.seams, heights, fall)
    and guests.has_headroom(canopy.given, canopy.plan, heights)
    and guests.keeps_guests_dry(canopy.given, canopy.plan, canopy.junctions, heights, ends)
    and gear.keeps_limits(canopy, elevation)
}

// The shape is said to have each fault just if it breaks that rule.
spec fn has_true_faults(canopy: Canopy, shape: Shape) -> Bool {
  heights = shape.heights()
  fall = canopy.given.settings.fall
  shape.has_hollow != has_no_dip(canopy, heights)
    and shape.level_panels.is_empty() == level_panels.has_no_level_panel(canopy.plan, fall, heights)
    and shape.level_cords.is_empty()
      == level_cords.has_no_level_cord(canopy.plan, canopy.seams, heights, fall)
    and shape.is_too_low != guests.has_headroom(canopy.given, canopy.plan, heights)
    and shape.wets_guests
      != guests.keeps_guests_dry(canopy.given, canopy.plan, canopy.junctions, heights, shape.ends)
    and (shape.limits_exceeded == 0) == gear.keeps_limits(canopy, shape.elevation)
}

// What holds of every shape that's reported.
pub spec fn Shape.is_sound(self, canopy: Canopy) -> Bool {
  uses_available_heights(canopy.given.anchors, @heights())
    and is_solved(canopy, @elevation)
    and drainage.is_traced(canopy.plan, canopy.junctions, @heights(), @ends)
    and has_true_faults(canopy, self)
    and if @is_ready() {
      (every end in @ends { can_drip(canopy.plan, end) })
        and guests.cloth_drains_clear(canopy.given, canopy.plan, @ends)
    }
}

proof fn dips_are_hollows(canopy: Canopy, heights: [Height], ends: [Size]) {
  require drainage.is_traced(canopy.plan, canopy.junctions, heights, ends)
  claim has_no_dip(canopy, heights) == every end in ends { canopy.junctions[end].can_drip() }

  prove every node: Size {
    if node < heights.size and not can_drip(canopy.plan, node) {
      (ends[node] == node)
        != (can_drain(canopy.given, canopy.plan, heights, node)
          or drainage.can_cross(canopy.plan, canopy.junctions[node], heights, node))
    }
  }
}

fn to_height(in_metres: F64) -> Height {
  if (in_metres * 1e6).round().to_int() is some(whole) and Height.of(whole) is some(height) {
    return height
  }

  fail Mistake { message: "the cords are far too slack to carry the cloth" }
}

// Each node's height in metres. This only reads the anchors' `heights`.
fn Canopy.solve_heights(self, heights: [Height]) -> List<F64> {
  @balance.solve(heights[..@given.anchors.size].map(height => metres(height)), @loads)
}

// The unrounded heights are those of the balanced net, with the anchors where they are.
spec fn is_solved(canopy: Canopy, elevation: Elevation) -> Bool {
  identical(elevation.unrounded, canopy.solve_heights(elevation.heights))
}

fn Canopy.elevation_for(self, choice: [Size]) -> Elevation {
  claim if succeeds { uses_available_heights(@given.anchors, result.heights) }
  claim if succeeds { stands_at(@given.anchors, choice, result.heights) }
  claim if succeeds { is_solved(self, result) }

  fixed = List.filled_by(@given.anchors.size, at => @given.anchors[at].heights[choice[at]])
  unrounded = @solve_heights(fixed)
  Elevation { heights: fixed + unrounded[fixed.size..].map(height => to_height(height)), unrounded }
}

pub fn Canopy.shape(self, take choice: List<Size>) -> Shape {
  claim if succeeds { result.is_sound(self) and result.choice == old choice }
  claim if succeeds { stands_at(@given.anchors, result.choice, result.heights()) }

  // No water runs on from a drain, and none falls through one onto the guests of a ready canopy.
  claim if succeeds {
    every node, end in result.ends {
      if @given.drains.has(node) {
        end == node
          and if result.is_ready() and plan.is_in_cloth(@plan, node) {
            guests.drips_clear(@given, @plan, node)
          }
      }
    }
  }

  elevation = @elevation_for(choice)
  heights = elevation.heights
  ends = drainage.trace(@plan, @junctions, heights)
  proof dips_are_hollows(self, heights, ends)
  proof guests.zones_decide_headroom(@given, @plan, @zones, heights)
  proof guests.exposures_decide_wetness(@given, @plan, @junctions, @exposures, heights, ends)
  proof guests.guys_hide_no_runoff(@given, @plan, @junctions, heights, ends)
  Shape {
    level_panels: level_panels.find(@plan, @given.settings.fall, @pans, heights),
    level_cords: level_cords.find(@plan, @seams, heights, @given.settings.fall),
    has_hollow: ends.any(end => not @junctions[end].can_drip()),
    is_too_low: @zones.any(zone => zone.nodes.any(node => heights[node] < zone.needed)),
    wets_guests: @exposures.any(exposure => exposure.is_wet(@plan, heights, ends)),
    limits_exceeded: gear.count_exceeded(self, elevation),
    choice,
    elevation,
    ends,
  }
}

// The shape with every pole at its first height.
pub fn Canopy.first_shape(self) -> Shape { @shape(List.filled(@given.anchors.size, 0)) }

// Visits each node whose runoff lands on the guests, with the seating area that it wets. The same
// pair may come more than once.
pub fn Canopy.for_each_wetting(self, shape: Shape, visit: fn(Size, Size)) {
  for exposure in @exposures {
    if exposure.is_wet(@plan, shape.heights(), shape.ends) {
      visit(exposure.node, exposure.seating)
    }
  }
}
