// Whether the anchors and cords stay within the limits that the tent maker has for them.
import ./canopy { Canopy }
import ./design { Height, Limit }
import ./forces { Forces }

// A cord's tension is no more than its limit. A pull may be less than half a newton more, since it
// then prints as the limit.
spec fn is_within(limit: Limit, measured: Forces) -> Bool {
  match limit.kind {
    :pull => limit.at < measured.pulls.size
      and measured.pulls[limit.at].length() < F64(limit.allowed) + 0.5
    :lift =>
      limit.at < measured.pulls.size and measured.pulls[limit.at].z < F64(limit.allowed) + 0.5
    :cord =>
      limit.at < measured.cords.size and measured.cords[limit.at].tension <= F64(limit.allowed)
  }
}

pub spec fn keeps_limits(net: Canopy, heights: [Height]) -> Bool {
  every limit in net.given.limits { is_within(limit, forces.measure(net, heights)) }
}

pub fn is_exceeded(limit: Limit, measured: Forces) -> Bool {
  claim result != is_within(limit, measured)

  not (measured.figure(limit.kind, limit.at) <= F64(limit.allowed))
}

pub fn count_exceeded(net: Canopy, heights: [Height]) -> Size {
  claim (result == 0) == keeps_limits(net, heights)

  // The search only pays for the forces if it needs them.
  if net.given.limits.is_empty() { return 0 }
  measured = forces.measure(net, heights)
  net.given.limits.count(limit => is_exceeded(limit, measured))
}
