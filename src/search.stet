// Chooses the poles' heights. The search only proposes them, and `Wedding.trial` judges them.
import random
import ./canopy { Canopy, Shape }
import ./design { Anchor }
import ./guests
import ./wedding { Trial, Wedding }

pub type Tries = Int where it >= 1

// A few seconds' worth, whatever the size of the net and the number of conditions.
pub fn usual_tries(wedding: Wedding) -> Tries {
  canopy = wedding.canopies[0]

  // Each side of a large panel is judged by all of its corners.
  pairs = canopy.plan.panels.sum(panel => panel.nodes.size * max(panel.nodes.size - 4, 0))
  shapes = max(100_000_000 / (canopy.given.names.size + canopy.given.cords.size + pairs), 100)
  shapes.ceil_div(wedding.canopies.size)
}

// Lower is better, and earlier fields come first.
data Rank {
  is_unready: Bool,
  faults: Int,
  shortfall: i128,  // This leads the search upward while the same nodes are still too low.
  poles_moved: Int,
  minus_spare: Int,  // the least headroom to spare, negated so that more is better
}

Rank is Ordered

fn Rank.add_faults(edit self, canopy: Canopy, shape: Shape) {
  claim @is_unready == old @is_unready

  var is_bad_end = canopy.junctions.map(junction => not junction.can_drip())
  canopy.for_each_wetting(shape, (node, _) => { is_bad_end[node] = true })
  @faults += shape.ends.count(end => is_bad_end[end])
  @faults += shape.level_panels.size + shape.level_cords.size + shape.limits_exceeded

  headroom = guests.measure_headroom(canopy.zones, shape.heights())
  @faults += headroom.nodes_too_low
  @shortfall += headroom.shortfall
  @minus_spare = max(@minus_spare, -headroom.least_spare)
}

fn rank(wedding: Wedding, trial: Trial) -> Rank {
  claim result.is_unready != trial.is_ready()

  var total = Rank {
    is_unready: not trial.is_ready(),
    faults: 0,
    shortfall: 0,
    poles_moved: trial.poles_moved(),
    minus_spare: Int.min_value(),
  }

  for at, shape in trial.shapes { total.add_faults(wedding.canopies[at], shape) }
  total
}

// Whether a choice gives each anchor one of its heights.
pub spec fn is_choice(anchors: [Anchor], choice: [Size]) -> Bool {
  choice.size == anchors.size and every at, anchor in anchors { choice[at] < anchor.heights.size }
}

// This is none if a shape can't be worked out.
fn works(wedding: Wedding, choice: [Size]) -> Bool? {
  trial = wedding.trial(choice) catch _ { return none }
  trial.is_ready()
}

pub spec fn none_work(wedding: Wedding) -> Bool {
  every choice: List<Size> {
    if is_choice(wedding.given.anchors, choice) { works(wedding, choice) == false }
  }
}

type Search { best: List<Size>, best_rank: Rank, tried: Int }

spec fn knows_best(search: Search, wedding: Wedding) -> Bool {
  works(wedding, search.best) == not search.best_rank.is_unready
}

fn Search.try_choice(edit self, wedding: Wedding, choice: [Size]) -> Rank {
  claim if succeeds and knows_best(old self, wedding) { knows_best(self, wedding) }
  claim if succeeds and @best_rank.is_unready {
    old @best_rank.is_unready and works(wedding, choice) == false
  }

  found = rank(wedding, wedding.trial(choice))
  @tried += 1
  if found < @best_rank {
    @best = choice
    @best_rank = found
  }

  found
}

// Whether an odometer, whose first wheel turns fastest, shows `a` no later than `b`.
spec fn is_no_later(a: [Size], b: [Size]) -> Bool {
  a.size == b.size
    and (a == b or any at in 0..a.size {
      a[at] < b[at] and every slower in at + 1..a.size { a[slower] == b[slower] }
    })
}

// Turns the odometer to the next choice, and returns false if there's none.
fn advance(edit choice: List<Size>, anchors: [Anchor]) -> Bool {
  proved require is_choice(anchors, choice)
  claim is_choice(anchors, choice)

  // No choice is skipped.
  claim every other: List<Size> {
    if is_choice(anchors, other) and not is_no_later(other, old choice) {
      result and (other == choice or not is_no_later(other, choice))
    }
  }

  for at, anchor in anchors {
    if choice[at] + 1 < anchor.heights.size {
      choice[at] += 1
      return true
    }

    choice[at] = 0
  }

  false
}

// Tries every choice after the first.
fn Search.try_all(edit self, wedding: Wedding) {
  proved require knows_best(self, wedding), @best_rank.is_unready
  proved require @best.size == wedding.given.anchors.size, every index in @best { index == 0 }
  claim if succeeds {
    knows_best(self, wedding) and if @best_rank.is_unready { none_work(wedding) }
  }

  var choice = copy @best
  loop {
    invariant if @best_rank.is_unready {
      every other: List<Size> {
        if is_choice(wedding.given.anchors, other) and is_no_later(other, choice) {
          works(wedding, other) == false
        }
      }
    }

    if not advance(edit choice, wedding.given.anchors) { return }
    _ = @try_choice(wedding, choice)
  }
}

// Changes one pole at a time for as long as that helps.
fn Search.descend(
  edit self,
  wedding: Wedding,
  counts: [Size],
  take choice: List<Size>,
  tries: Tries,
) {
  var current = @try_choice(wedding, choice)
  loop {
    before = current
    for pole, count in counts {
      for index in 0..count {
        if @tried >= tries { return }
        kept = choice[pole]
        if index == kept { continue }
        choice[pole] = index
        found = @try_choice(wedding, choice)
        if found < current { current = found } else { choice[pole] = kept }
      }
    }

    if current == before { return }
  }
}

// Descends again and again, each time from the best choice with some of its poles shaken up. The
// seed is fixed, so a design always gets the same answer.
fn Search.explore(edit self, wedding: Wedding, counts: [Size], tries: Tries) {
  poles = List.filled_by(counts.size, anchor => anchor).filter(anchor => counts[anchor] > 1)
  var rng = random.new(1), start = @best
  while @tried < tries {
    @descend(wedding, counts, start, tries)
    start = @best
    for pole in rng.sample(poles, rng.between(1, poles.size)) {
      start[pole] = rng.below(counts[pole])
    }
  }
}

pub data Outcome { trial: Trial, tried: Int, tried_all: Bool }

// The shapes keep the rules, and the search only gives up for good if no choice of heights works.
pub spec fn is_honest(wedding: Wedding, outcome: Outcome) -> Bool {
  outcome.trial.is_sound(wedding)
    and if outcome.tried_all and not outcome.trial.is_ready() { none_work(wedding) }
}

fn has_at_most(counts: [Size], limit: Int) -> Bool {
  var product = 1
  for count in counts { product = product.checked_mul(count) else return false }
  product <= limit
}

// Returns the ready choice that moves the fewest poles, or else the nearest miss, of those tried.
pub fn adjust(wedding: Wedding, tries: Tries) -> Outcome {
  claim if succeeds { is_honest(wedding, result) }

  first = wedding.first_trial()
  counts: List<Size> = wedding.given.anchors.map(anchor => anchor.heights.size)
  if first.is_ready() {
    return Outcome { trial: first, tried: 1, tried_all: has_at_most(counts, 1) }
  }

  var search = Search { best: first.choice, best_rank: rank(wedding, first), tried: 1 }
  tried_all = has_at_most(counts, tries)
  if tried_all { search.try_all(wedding) } else { search.explore(wedding, counts, tries) }
  Outcome { trial: wedding.trial(search.best), tried: search.tried, tried_all }
}
