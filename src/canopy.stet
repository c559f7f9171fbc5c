// Works out the canopy's shape for one choice of pole heights, and judges it.
import ./balance { Balance }
import ./design { Anchor, Design, Height, Mistake, metres }
import ./drainage { Junction }
import ./guests { Exposure, Zone }
import ./plan { Plan }

// All that stays the same whichever heights the poles have.
pub type Canopy {
  pub readonly given: Design,
  pub readonly plan: Plan,
  pub readonly junctions: List<Junction>,
  pub readonly zones: List<Zone>,
  pub readonly exposures: List<Exposure>,
  balance: Balance,
  pub readonly loads: List<F64>,  // the upward force of the cloth on each node, in newtons
}

pub fn Canopy.new(take given: Design) -> Canopy {
  equations = Balance(given)
  laid_out = Plan(given, equations)
  junctions = drainage.survey(laid_out, given.settings.fall)
  Canopy {
    zones: guests.find_zones(given, laid_out),
    exposures: guests.find_exposures(given, laid_out, junctions),
    loads: laid_out.areas.map(area => -area * given.settings.weight),
    given,
    plan: laid_out,
    junctions,
    balance: equations,
  }
}

// Only `Canopy.shape` makes one, so its verdict always belongs to its heights.
pub type Shape {
  pub readonly choice: List<Size>,     // for each anchor, which of its heights it has
  pub readonly heights: List<Height>,  // of each node
  pub readonly ends: List<Size>,       // for each node, the node at which its water stops
  pub readonly has_hollow: Bool,
  pub readonly is_too_low: Bool,
  pub readonly wets_guests: Bool,
}

pub fn Shape.is_ready(self) -> Bool { not @has_hollow and not @is_too_low and not @wets_guests }

fn to_height(in_metres: F64) -> Height {
  if (in_metres * 1e6).round().to_int() is some(whole) and Height.of(whole) is some(height) {
    return height
  }

  fail Mistake { message: "the cords are far too slack to carry the cloth" }
}

fn Canopy.heights_for(self, choice: [Size]) -> List<Height> {
  fixed = List.filled_by(@given.anchors.size, at => @given.anchors[at].heights[choice[at]])
  solved = @balance.solve(fixed.map(height => metres(height)), @loads)
  fixed + solved[fixed.size..].map(height => to_height(height))
}

pub fn Canopy.shape(self, take choice: List<Size>) -> Shape {
  heights = @heights_for(choice)
  ends = drainage.trace(@junctions, heights)
  Shape {
    has_hollow: ends.any(end => not @junctions[end].is_on_rim),
    is_too_low: @zones.any(zone => zone.nodes.any(node => heights[node] < zone.needed)),
    wets_guests: @exposures.any(exposure => exposure.is_wet(heights, ends)),
    choice,
    heights,
    ends,
  }
}

// The shape with every pole at its first height.
pub fn Canopy.first_shape(self) -> Shape { @shape(List.filled(@given.anchors.size, 0)) }
