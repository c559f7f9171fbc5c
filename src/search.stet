// Chooses the poles' heights. The search only proposes them, and `Canopy.shape` gives each verdict.
import random
import ./canopy { Canopy, Shape }
import ./design { Anchor }

pub type Tries = Int where it >= 1

// A few seconds' worth, whatever the size of the net.
pub fn usual_tries(net: Canopy) -> Tries {
  // Each side of a large panel is judged by all of its corners.
  pairs = net.plan.panels.sum(panel => panel.nodes.size * max(panel.nodes.size - 4, 0))
  max(100_000_000 / (net.given.names.size + net.given.cords.size + pairs), 100)
}

// Lower is better, and earlier fields come first.
data Rank {
  is_unready: Bool,
  nodes_at_fault: Int,
  shortfall: i128,  // This leads the search upward while the same nodes are still too low.
  poles_moved: Int,
  worst_lack: Int,  // This is negative when there's headroom to spare.
}

Rank is Ordered

fn rank(net: Canopy, shape: Shape) -> Rank {
  claim result.is_unready != shape.is_ready()

  var is_bad_end = net.junctions.map(junction => not junction.is_on_rim)
  for exposure in net.exposures {
    if exposure.is_wet(net.plan, shape.heights, shape.ends) { is_bad_end[exposure.node] = true }
  }

  var nodes_at_fault = shape.ends.count(end => is_bad_end[end])
  nodes_at_fault += shape.level_panels.size + shape.level_cords.size
  var shortfall: i128 = 0, worst = Int.min_value()
  for zone in net.zones {
    for node in zone.nodes {
      lacking = zone.needed - shape.heights[node]
      worst = max(worst, lacking)
      if lacking <= 0 { continue }
      nodes_at_fault += 1
      shortfall += lacking
    }
  }

  Rank {
    is_unready: not shape.is_ready(),
    nodes_at_fault,
    shortfall,
    poles_moved: shape.choice.count(index => index != 0),
    worst_lack: worst,
  }
}

// Whether a choice gives each anchor one of its heights.
pub spec fn is_choice(anchors: [Anchor], choice: [Size]) -> Bool {
  choice.size == anchors.size and every at, anchor in anchors { choice[at] < anchor.heights.size }
}

// This is none if the shape can't be worked out.
fn works(net: Canopy, choice: [Size]) -> Bool? {
  shape = net.shape(choice) catch _ { return none }
  shape.is_ready()
}

pub spec fn none_work(net: Canopy) -> Bool {
  every choice: List<Size> {
    if is_choice(net.given.anchors, choice) { works(net, choice) == false }
  }
}

type Search { best: List<Size>, best_rank: Rank, tried: Int }

spec fn knows_best(search: Search, net: Canopy) -> Bool {
  works(net, search.best) == not search.best_rank.is_unready
}

fn Search.try_choice(edit self, net: Canopy, choice: [Size]) -> Rank {
  claim if succeeds and knows_best(old self, net) { knows_best(self, net) }
  claim if succeeds and @best_rank.is_unready {
    old @best_rank.is_unready and works(net, choice) == false
  }

  found = rank(net, net.shape(choice))
  @tried += 1
  if found < @best_rank {
    @best = choice
    @best_rank = found
  }

  found
}

// Whether an odometer, whose first wheel turns fastest, shows `a` no later than `b`.
spec fn is_no_later(a: [Size], b: [Size]) -> Bool {
  a.size == b.size
    and (a == b or any at in 0..a.size {
      a[at] < b[at] and every slower in at + 1..a.size { a[slower] == b[slower] }
    })
}

// Turns the odometer to the next choice, and returns false if there's none.
fn advance(edit choice: List<Size>, anchors: [Anchor]) -> Bool {
  proved require is_choice(anchors, choice)
  claim is_choice(anchors, choice)

  // No choice is skipped.
  claim every other: List<Size> {
    if is_choice(anchors, other) and not is_no_later(other, old choice) {
      result and (other == choice or not is_no_later(other, choice))
    }
  }

  for at, anchor in anchors {
    if choice[at] + 1 < anchor.heights.size {
      choice[at] += 1
      return true
    }

    choice[at] = 0
  }

  false
}

// Tries every choice after the first.
fn Search.try_all(edit self, net: Canopy) {
  proved require knows_best(self, net), @best_rank.is_unready
  proved require @best.size == net.given.anchors.size, every index in @best { index == 0 }
  claim if succeeds {
    knows_best(self, net) and if @best_rank.is_unready { none_work(net) }
  }

  var choice = copy @best
  loop {
    invariant if @best_rank.is_unready {
      every other: List<Size> {
        if is_choice(net.given.anchors, other) and is_no_later(other, choice) {
          works(net, other) == false
        }
      }
    }

    if not advance(edit choice, net.given.anchors) { return }
    _ = @try_choice(net, choice)
  }
}

// Changes one pole at a time for as long as that helps.
fn Search.descend(edit self, net: Canopy, counts: [Size], take choice: List<Size>, tries: Tries) {
  var current = @try_choice(net, choice)
  loop {
    before = current
    for pole, count in counts {
      for index in 0..count {
        if @tried >= tries { return }
        kept = choice[pole]
        if index == kept { continue }
        choice[pole] = index
        found = @try_choice(net, choice)
        if found < current { current = found } else { choice[pole] = kept }
      }
    }

    if current == before { return }
  }
}

// Descends again and again, each time from the best choice with some of its poles shaken up. The
// seed is fixed, so a design always gets the same answer.
fn Search.explore(edit self, net: Canopy, counts: [Size], tries: Tries) {
  poles = List.filled_by(counts.size, anchor => anchor).filter(anchor => counts[anchor] > 1)
  var rng = random.new(1), start = @best
  while @tried < tries {
    @descend(net, counts, start, tries)
    start = @best
    for pole in rng.sample(poles, rng.between(1, poles.size)) {
      start[pole] = rng.below(counts[pole])
    }
  }
}

pub data Outcome { shape: Shape, tried: Int, tried_all: Bool }

// The shape keeps the rules, and the search only gives up for good if no choice of heights works.
pub spec fn is_honest(net: Canopy, outcome: Outcome) -> Bool {
  canopy.is_sound(net, outcome.shape)
    and if outcome.tried_all and not outcome.shape.is_ready() { none_work(net) }
}

fn has_at_most(counts: [Size], limit: Int) -> Bool {
  var product = 1
  for count in counts { product = product.checked_mul(count) else return false }
  product <= limit
}

// Returns the ready shape that moves the fewest poles, or else the nearest miss, of those tried.
pub fn adjust(net: Canopy, tries: Tries) -> Outcome {
  claim if succeeds { is_honest(net, result) }

  first = net.first_shape()
  counts: List<Size> = net.given.anchors.map(anchor => anchor.heights.size)
  if first.is_ready() {
    return Outcome { shape: first, tried: 1, tried_all: has_at_most(counts, 1) }
  }

  var search = Search { best: first.choice, best_rank: rank(net, first), tried: 1 }
  tried_all = has_at_most(counts, tries)
  if tried_all { search.try_all(net) } else { search.explore(net, counts, tries) }
  Outcome { shape: net.shape(search.best), tried: search.tried, tried_all }
}
