// What the tent maker gives: the net, its anchors, the seating and a few settings.
import ./geometry { Link, Point, Polygon }

// A height above the ground in whole micrometres, so that heights compare exactly.
pub type Height = Int where -1_000_000_000_000_000 <= it <= 1_000_000_000_000_000

pub fn metres(micrometres: Int) -> F64 { F64(micrometres) / 1e6 }

pub table AnchorKind {
  wall
  pole
}

// A wall has one height. A pole starts at the first of its heights.
pub data Anchor { kind: AnchorKind, at: Point, heights: List<Height> } where heights.size > 0

// A cord's tension for each metre of its length, in newtons. A cord can pull but can't push.
pub type ForceDensity = F64 where it >= 1e-6

// A number above 0, in thousandths.
pub type Factor = Int where 1 <= it <= 100_000_000

pub data Cord { ends: Link, tautness: Factor }
pub data Seating { name: Text, outline: Polygon }

pub data Settings {
  headroom: Height,   // over the seating
  clearance: Height,  // under any of the cloth
  splash: F64,        // how far runoff has to stay from the seating, in metres
  fall: F64,          // the gentlest slope that water runs down, as a fraction
  weight: F64,        // of the wet cloth, in newtons for each square metre of ground
  tension: Factor,    // the newtons in each metre of a cord whose tautness is 1
  span: Int,          // the widest panel that's taken not to sag, in millimetres
}

// A state that the canopy has to get through.
pub data Condition { name: Text, settings: Settings }

// The name of the condition that has the design's own settings.
pub const usual: Str = "usual"

pub table LimitKind {
  pull  // on an anchor's whole pull
  lift  // on an anchor's upward pull
  cord  // on a cord's tension
}

pub type Newtons = Int where 0 <= it <= 100_000

// `at` is a position among the design's anchors, or its cords. `on` names the nodes as written.
pub data Limit { kind: LimitKind, at: Size, on: Text, allowed: Newtons }

// A node is a position in `names`. The anchors come first, and the rest are free knots.
pub data Design {
  names: List<Text>,
  anchors: List<Anchor>,
  cords: List<Cord>,
  seating: List<Seating>,
  settings: Settings,
  conditions: List<Condition>,  // besides the usual one
  limits: List<Limit>,
  drains: List<Size>,  // the nodes where water falls through the cloth
}

pub fn Design.is_anchor(self, node: Size) -> Bool { node < @anchors.size }

pub fn Design.name_of(self, cord: Link) -> Text { "{@names[cord.from]}-{@names[cord.to]}" }

pub fn Design.density_of(self, cord: Cord) -> ForceDensity {
  ForceDensity.of(F64(cord.tautness * @settings.tension) / 1e6)
    else panic("tautness and tension are each at least a thousandth")
}

// Why a design can't be used, in words for the tent maker.
pub data Mistake { message: Text }
