// The canopy in each of its conditions. The poles go up once, so all have the same pole heights.
import ./canopy { Canopy, Shape }
import ./design { Condition, Design, Mistake }

// Each condition has a whole canopy, so it's judged just as a design with its settings would be.
pub type Wedding {
  pub readonly given: Design,
  pub readonly conditions: List<Condition>,  // The usual one comes first.
  pub readonly canopies: List<Canopy>,       // one for each condition
}
  claim lists_conditions(@given, @conditions)
  claim @canopies.size == @conditions.size
    and every at, canopy in @canopies { is_under(@given, @conditions[at], canopy.given) }

spec fn lists_conditions(given: Design, conditions: [Condition]) -> Bool {
  conditions.size == given.conditions.size + 1
    and identical(conditions[0].settings, given.settings)
    and every at, condition in given.conditions { identical(conditions[at + 1], condition) }
}

// Whether `changed` is the design with the condition's settings.
spec fn is_under(given: Design, condition: Condition, changed: Design) -> Bool {
  changed.conditions.is_empty() and identical(changed, Design {
    ..given,
    settings: condition.settings,
    conditions: changed.conditions,
  })
}

pub fn Wedding.new(take given: Design) -> Wedding {
  claim if succeeds { identical(result.given, old given) }

  conditions = [Condition { name: design.usual, settings: given.settings }] + given.conditions
  canopies = conditions.map(condition => Canopy(Design {
    ..given,
    settings: condition.settings,
    conditions: [],
  }))

  Wedding { given, conditions, canopies }
}

pub fn Wedding.find_condition(self, name: Str) -> Size {
  @conditions.find_where(condition => condition.name == name)
    else fail Mistake { message: "there's no condition called {name}" }
}

// One choice of pole heights, and its shape in each condition.
pub data Trial { choice: List<Size>, shapes: List<Shape> }

pub fn Trial.is_ready(self) -> Bool { @shapes.all(shape => shape.is_ready()) }

// How many poles aren't at their first heights.
pub fn Trial.poles_moved(self) -> Int { @choice.count(index => index != 0) }

// Every condition has a sound shape, and they all stand at the same heights.
pub spec fn Trial.is_sound(self, wedding: Wedding) -> Bool {
  @shapes.size == wedding.canopies.size and every at, shape in @shapes {
    shape.is_sound(wedding.canopies[at])
      and canopy.stands_at(wedding.given.anchors, @choice, shape.heights())
  }
}

// Whether no rule is broken in any condition.
pub spec fn Trial.is_fit(self, wedding: Wedding) -> Bool {
  @shapes.size == wedding.canopies.size and every at, shape in @shapes {
    canopy.is_fit(wedding.canopies[at], shape.elevation, shape.ends)
  }
}

// Taking one condition at a time keeps the search for `Wedding.trial`'s proof short.
proof fn shape_is_sound(canopy: Canopy, choice: [Size], shape: Shape) {
  require canopy.shape(choice) returns made and identical(made, shape)
  claim shape.is_sound(canopy)
}

pub fn Wedding.trial(self, take choice: List<Size>) -> Trial {
  claim if succeeds { result.is_sound(self) and result.choice == old choice }

  shapes = @canopies.map(canopy => canopy.shape(choice))
  prove every at in 0..shapes.size { shapes[at].is_sound(@canopies[at]) } by {
    shape_is_sound(@canopies[at], choice, shapes[at])
  }

  Trial { choice, shapes }
}

// The trial with every pole at its first height.
pub fn Wedding.first_trial(self) -> Trial { @trial(List.filled(@given.anchors.size, 0)) }
