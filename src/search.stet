// Chooses the poles' heights. The search only proposes them, and `Canopy.shape` gives each verdict.
import random
import ./canopy { Canopy, Shape }

pub type Tries = Int where it >= 1

// A few seconds' worth, whatever the size of the net.
pub fn usual_tries(net: Canopy) -> Tries {
  max(100_000_000 / (net.given.names.size + net.given.cords.size), 100)
}

// Lower is better, and earlier fields come first.
data Rank {
  is_unready: Bool,
  nodes_at_fault: Int,
  shortfall: i128,  // This leads the search upward while the same nodes are still too low.
  poles_moved: Int,
  worst_lack: Int,  // This is negative when there's headroom to spare.
}

Rank is Ordered

fn rank(net: Canopy, shape: Shape) -> Rank {
  var is_bad_end = net.junctions.map(junction => not junction.is_on_rim)
  for exposure in net.exposures {
    if exposure.is_wet(shape.heights, shape.ends) { is_bad_end[exposure.node] = true }
  }

  var nodes_at_fault = shape.ends.count(end => is_bad_end[end])
  nodes_at_fault += shape.level_panels.size + shape.level_cords.size
  var shortfall: i128 = 0, worst = Int.min_value()
  for zone in net.zones {
    for node in zone.nodes {
      lacking = zone.needed - shape.heights[node]
      worst = max(worst, lacking)
      if lacking <= 0 { continue }
      nodes_at_fault += 1
      shortfall += lacking
    }
  }

  Rank {
    is_unready: not shape.is_ready(),
    nodes_at_fault,
    shortfall,
    poles_moved: shape.choice.count(index => index != 0),
    worst_lack: worst,
  }
}

type Search { best: List<Size>, best_rank: Rank, tried: Int }

fn Search.try_choice(edit self, net: Canopy, choice: [Size]) -> Rank {
  found = rank(net, net.shape(choice))
  @tried += 1
  if found < @best_rank {
    @best = choice
    @best_rank = found
  }

  found
}

// Counts through the choices as an odometer does, starting after the first.
fn Search.try_all(edit self, net: Canopy, counts: [Size]) {
  var choice = List.filled(counts.size, Size(0))
  loop {
    var at = 0
    while at < counts.size and choice[at] + 1 == counts[at] {
      choice[at] = 0
      at += 1
    }

    if at == counts.size { return }
    choice[at] += 1
    _ = @try_choice(net, choice)
  }
}

// Changes one pole at a time for as long as that helps.
fn Search.descend(edit self, net: Canopy, counts: [Size], take choice: List<Size>, tries: Tries) {
  var current = @try_choice(net, choice)
  loop {
    before = current
    for pole, count in counts {
      for index in 0..count {
        if @tried >= tries { return }
        kept = choice[pole]
        if index == kept { continue }
        choice[pole] = index
        found = @try_choice(net, choice)
        if found < current { current = found } else { choice[pole] = kept }
      }
    }

    if current == before { return }
  }
}

// Descends again and again, each time from the best choice with some of its poles shaken up. The
// seed is fixed, so a design always gets the same answer.
fn Search.explore(edit self, net: Canopy, counts: [Size], tries: Tries) {
  poles = List.filled_by(counts.size, anchor => anchor).filter(anchor => counts[anchor] > 1)
  var rng = random.new(1), start = @best
  while @tried < tries {
    @descend(net, counts, start, tries)
    start = @best
    for pole in rng.sample(poles, rng.between(1, poles.size)) {
      start[pole] = rng.below(counts[pole])
    }
  }
}

pub data Outcome { shape: Shape, tried: Int, tried_all: Bool }

fn has_at_most(counts: [Size], limit: Int) -> Bool {
  var product = 1
  for count in counts { product = product.checked_mul(count) else return false }
  product <= limit
}

// Returns the ready shape that moves the fewest poles, or else the nearest miss, of those tried.
pub fn adjust(net: Canopy, tries: Tries) -> Outcome {
  claim if succeeds { canopy.is_sound(net, result.shape) }

  first = net.first_shape()
  counts: List<Size> = net.given.anchors.map(anchor => anchor.heights.size)
  if first.is_ready() {
    return Outcome { shape: first, tried: 1, tried_all: has_at_most(counts, 1) }
  }

  var search = Search { best: first.choice, best_rank: rank(net, first), tried: 1 }
  tried_all = has_at_most(counts, tries)
  if tried_all { search.try_all(net, counts) } else { search.explore(net, counts, tries) }
  Outcome { shape: net.shape(search.best), tried: search.tried, tried_all }
}
