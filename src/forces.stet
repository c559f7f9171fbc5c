// The lengths of the cords and the forces in them, in metres and newtons.
//
// Lengths, pulls and the check of the balance use the places that are judged and printed, so they
// describe the very shape that's reported. Those are good to a micrometre, which is plenty for
// them. But a tension counts to a millionth of a newton, and in a taut cord a micrometre is worth
// far more than that. So tensions alone use exact runs and unrounded heights.
import vectors
import ./balance { Balance }
import ./canopy { Canopy, Elevation }
import ./design { Design, ForceDensity, LimitKind, metres }
import ./geometry { Link }
import ./plan

// East, north and up.
pub type Vector = vectors.Vec3<F64>

pub type Tension = F64 where it > 0.0
pub data Stretch { length: F64, tension: Tension }

pub data Forces {
  cords: List<Stretch>,
  pulls: List<Vector>,  // of the cords and the cloth on each anchor
}

// An excess of less than a millionth of a newton is ignored, and one of just a millionth counts.
// With 1e-6 here, floats would decide that tie either way. Tautness and `tension` come in
// thousandths, so in a cord of whole millimetres the next excess down is 0.999 of a millionth. This
// is halfway between the two.
pub const ignored_excess: F64 = 0.9995e-6

// The whole newtons that are printed for an anchor or a cord, and that its limit is compared with.
pub fn Forces.figure(self, kind: LimitKind, at: Size) -> F64 {
  match kind {
    :pull => @pulls[at].length().round()
    :lift => @pulls[at].z.round()

    // Tension is rounded up, so a light one doesn't print as slack.
    :cord => max((@cords[at].tension - ignored_excess).ceil(), 1.0)
  }
}

// `exact_run` is how far east and north the cord's end is from its start.
data RiggedCord { ends: Link, density: ForceDensity, exact_run: vectors.Vec2<F64> }

// What the forces need that's the same whichever heights the poles have.
pub type Rigging {
  cords: List<RiggedCord>,
  stiffness: List<F64>,  // for each node, the sum of its cords' densities
}

pub fn Rigging.new(given: Design, balance: Balance) -> Rigging {
  // The plan's points lose digits if the design is far from its origin. So the nodes are placed
  // again, as if the origin were at the first anchor.
  points = plan.place_nodes(given, balance, given.anchors[0].at)
  cords = given.cords.map(cord => RiggedCord {
    ends: cord.ends,
    density: given.density_of(cord),
    exact_run: points[cord.ends.to] - points[cord.ends.from],
  })

  var stiffness = List.filled(points.size, 0.0)
  for cord in cords {
    stiffness[cord.ends.from] += cord.density
    stiffness[cord.ends.to] += cord.density
  }

  Rigging { cords, stiffness }
}

fn RiggedCord.tension(self, unrounded: [F64]) -> Tension {
  rise = unrounded[@ends.to] - unrounded[@ends.from]
  Tension.of(@density * vectors.Vec3.of(@exact_run, rise).length())
    else panic("a cord has a length in plan")
}

// Heights are rounded to a micrometre, so a knot may be about that far from its balance.
const balance_tolerance: F64 = 2e-6

// `pulls` has each node's. They come from the finished shape, so this checks the solver's answer.
fn check_balance(canopy: Canopy, pulls: [Vector]) {
  for knot in canopy.given.anchors.size..pulls.size {
    is_balanced = pulls[knot].length() <= balance_tolerance * canopy.rigging.stiffness[knot]
    if not is_balanced { panic("the solver left a knot out of balance") }
  }
}

pub fn measure(canopy: Canopy, elevation: Elevation) -> Forces {
  places = List.filled_by(
    elevation.heights.size,
    node => vectors.Vec3.of(canopy.plan.points[node], metres(elevation.heights[node])),
  )
  var pulls = canopy.loads.map(load => vectors.vec3(0.0, 0.0, load)), cords = List<Stretch>()
  for cord in canopy.rigging.cords {
    along = places[cord.ends.to] - places[cord.ends.from]
    pulls[cord.ends.from] += along * cord.density
    pulls[cord.ends.to] -= along * cord.density
    cords.push(Stretch { length: along.length(), tension: cord.tension(elevation.unrounded) })
  }

  check_balance(canopy, pulls)
  pulls.truncate(canopy.given.anchors.size)
  Forces { cords, pulls }
}
