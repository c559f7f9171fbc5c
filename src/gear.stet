// Whether the anchors and cords stay within the limits that the tent maker has for them.
import ./canopy { Canopy, Elevation }
import ./design { Limit }
import ./forces { Forces }

// Pulls count to the nearest newton, and tensions are rounded up, to 1 N at least.
spec fn is_within(limit: Limit, measured: Forces) -> Bool {
  allowed = F64(limit.allowed)
  match limit.kind {
    :pull => limit.at < measured.pulls.size and measured.pulls[limit.at].length().round() <= allowed
    :lift => limit.at < measured.pulls.size and measured.pulls[limit.at].z.round() <= allowed
    :cord => limit.at < measured.cords.size
      and allowed >= 1.0
      and (measured.cords[limit.at].tension - forces.ignored_excess).ceil() <= allowed
  }
}

// Rounding hides under a millionth of a newton from a cord's limit, and little over half a newton
// from an anchor's.
pub proof fn rounding_hides_little(limit: Limit, measured: Forces) {
  require is_within(limit, measured)
  claim match limit.kind {
    :pull => measured.pulls[limit.at].length() <= F64(limit.allowed) + 0.51
    :lift => measured.pulls[limit.at].z <= F64(limit.allowed) + 0.51
    :cord => measured.cords[limit.at].tension < F64(limit.allowed) + 1e-6
  }
}

pub spec fn keeps_limits(canopy: Canopy, elevation: Elevation) -> Bool {
  every limit in canopy.given.limits { is_within(limit, forces.measure(canopy, elevation)) }
}

pub fn is_exceeded(limit: Limit, measured: Forces) -> Bool {
  claim result != is_within(limit, measured)

  not (measured.figure(limit.kind, limit.at) <= F64(limit.allowed))
}

pub fn count_exceeded(canopy: Canopy, elevation: Elevation) -> Size {
  claim (result == 0) == keeps_limits(canopy, elevation)

  // The search only pays for the forces if it needs them.
  if canopy.given.limits.is_empty() { return 0 }
  measured = forces.measure(canopy, elevation)
  canopy.given.limits.count(limit => is_exceeded(limit, measured))
}
