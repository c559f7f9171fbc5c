// The lengths of the cords and the forces in them, in metres and newtons.
import vectors
import ./canopy { Canopy }
import ./design { Height, LimitKind, metres }

// East, north and up.
pub type Vector = vectors.Vec3<F64>

pub type Tension = F64 where it > 0.0
pub data Stretch { length: F64, tension: Tension }

pub data Forces {
  cords: List<Stretch>,
  pulls: List<Vector>,  // of the cords and the cloth on each anchor
}

// An excess of less than a millionth of a newton is ignored. Just a millionth may come out a little
// below that.
pub const ignored_excess: F64 = 0.9995e-6

// The whole newtons that are printed for an anchor or a cord, and that its limit is compared with.
pub fn Forces.figure(self, kind: LimitKind, at: Size) -> F64 {
  match kind {
    :pull => @pulls[at].length().round()
    :lift => @pulls[at].z.round()

    // Tension is rounded up, so a light one doesn't print as slack.
    :cord => max((@cords[at].tension - ignored_excess).ceil(), 1.0)
  }
}

// Heights are rounded to a micrometre, so a knot may be about that far from its balance.
const balance_tolerance: F64 = 2e-6

pub fn measure(canopy: Canopy, heights: [Height]) -> Forces {
  add_up(canopy, heights, canopy.unrounded(heights))
}

// This adds the forces up again from the finished shape, and so checks the solver's answer. The
// search has the `unrounded` heights already, and saves solving for them again.
pub fn add_up(canopy: Canopy, heights: [Height], unrounded: [F64]) -> Forces {
  places = List.filled_by(
    heights.size,
    node => vectors.Vec3.of(canopy.plan.points[node], metres(heights[node])),
  )

  // Tension counts to a millionth of a newton, so it needs finer places than those.
  fine = List.filled_by(
    heights.size,
    node => vectors.Vec3.of(canopy.plan.offsets[node], unrounded[node]),
  )
  var pulls = canopy.loads.map(load => vectors.vec3(0.0, 0.0, load))
  var stiffness = List.filled(places.size, 0.0), cords = List<Stretch>()
  for cord in canopy.given.cords {
    span = places[cord.ends.to] - places[cord.ends.from]
    density = canopy.given.density_of(cord)
    pulls[cord.ends.from] += span * density
    pulls[cord.ends.to] -= span * density
    stiffness[cord.ends.from] += density
    stiffness[cord.ends.to] += density
    tension = Tension.of(density * (fine[cord.ends.to] - fine[cord.ends.from]).length())
      else panic("a cord has a length in plan")
    cords.push(Stretch { length: span.length(), tension })
  }

  for knot in canopy.given.anchors.size..places.size {
    is_balanced = pulls[knot].length() <= balance_tolerance * stiffness[knot]
    if not is_balanced { panic("the solver left a knot out of balance") }
  }

  pulls.truncate(canopy.given.anchors.size)
  Forces { cords, pulls }
}
