// Compares the slopes of cords and cloth with `fall`. Heights are in micrometres, and slopes in
// micrometres for each metre, unless they're called `fall`.
//
// A knot's height is rounded to a micrometre, so a slope of exactly `fall` may come out a little
// short. All of the allowance for that is made here, and it always favours the canopy. How much is
// needed depends on what's measured: `drop_doubt` along a cord, and `Corner.rise_doubt` across one.
import ./design { Height }
import ./geometry { Link, Point, Segment }
import ./plan { Plan }

// Each height may be out by half a micrometre, so the drop from one node to another may be out by
// a whole one.
const drop_doubt = 1

// This isn't an allowance, but the rule that nothing level drains, even if `fall` is 0. So no doubt
// is taken off it.
const smallest_drop = 1

pub type Drop = Int where it >= smallest_drop

// The drop that passes for `fall` over `run` metres. This is worked out before there are any
// heights, so the doubt is taken off the drop that's needed.
pub fn drop_over(run: F64, fall: F64) -> Drop {
  claim if 0.0 <= run <= 300_000.0 and 0.0 <= fall <= 1000.0 {
    (F64(result) - max(run * fall * 1e6 - 1.0, 1.0)).abs() <= 0.75
  }

  drop = (run * fall * 1e6).round().to_int() else panic("lengths and slopes have a range")
  max(drop - drop_doubt, smallest_drop)
}

// How far a cord has to fall for water to run along it.
pub fn least_drop(plan: Plan, cord: Link, fall: F64) -> Drop {
  drop_over(cord.segment(plan.points).length(), fall)
}

// Whether the cord falls by `fall`, in either direction.
pub spec fn has_fall(plan: Plan, fall: F64, heights: [Height], cord: Link) -> Bool {
  cord.from < heights.size
    and cord.to < heights.size
    and (heights[cord.from] - heights[cord.to]).abs() >= least_drop(plan, cord, fall)
}

// The steepest that the cord may really be. It's the same doubt as in `drop_over`, but added to the
// drop that there is, since this slope goes on to be combined with the one across the cord.
pub fn steepest_along(plan: Plan, cord: Link, heights: [Height]) -> F64 {
  F64((heights[cord.from] - heights[cord.to]).abs() + drop_doubt)
    / cord.segment(plan.points).length()
}

// How steeply cloth has to fall away from a cord. What slope the cord has counts toward the
// cloth's, so less is needed across it.
pub fn needed_across(plan: Plan, cord: Link, heights: [Height], fall: F64) -> F64 {
  max((fall * 1e6).powi(2) - steepest_along(plan, cord, heights).powi(2), 0.0).sqrt()
}

// A panel's corner, as seen from one of its sides. Its foot is at `fraction` of that cord's length,
// and it's `depth` metres to the left.
pub data Corner { node: Size, fraction: F64, depth: F64 }

pub fn Corner.new(line: Segment, points: [Point], node: Size) -> Corner {
  Corner { node, fraction: line.fraction_at(points[node]), depth: line.offset_of(points[node]) }
}

// How far the corner is above its foot.
fn Corner.rise(self, cord: Link, heights: [Height]) -> F64 {
  start = heights[cord.from]
  F64(heights[@node] - start) - @fraction * F64(heights[cord.to] - start)
}

// A rise is one drop less `fraction` of another, and each has its doubt. That's doubled for a
// margin, since the fraction comes from places in plan, which aren't exact either.
fn Corner.rise_doubt(self) -> F64 { 2.0 * F64(drop_doubt) * (1.0 + @fraction.abs()) }

// The least that the corner may really be above its foot.
pub fn Corner.least_rise(self, cord: Link, heights: [Height]) -> F64 {
  @rise(cord, heights) - @rise_doubt()
}

// The most that the corner may really be above its foot, or below it.
pub fn Corner.greatest_rise_or_fall(self, cord: Link, heights: [Height]) -> F64 {
  @rise(cord, heights).abs() + @rise_doubt()
}

// How much further the cloth falls to the corner than the `needed` slope asks.
pub fn Corner.spare_fall(self, cord: Link, heights: [Height], needed: F64) -> F64 {
  if needed > 0.0 {
    -@least_rise(cord, heights) - needed * @depth
  } else {
    -@rise(cord, heights) - F64(smallest_drop)
  }
}
