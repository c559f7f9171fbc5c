// Takes a design's text as far through the program as a test needs.
import ./balance { Balance }
import ./canopy { Canopy, Shape }
import ./design_file { parse }
import ./plan { Plan }
import ./wedding { Wedding }

// The panels may have any width.
pub fn plan_of(text: Str) -> Plan {
  given = parse(text)
  Plan(given, Balance(given))
}

pub fn canopy_of(text: Str) -> Canopy { Canopy(parse(text)) }

// The shape with every pole at its first height.
pub fn shape_of(text: Str) -> Shape { canopy_of(text).first_shape() }

pub fn wedding_of(text: Str) -> Wedding { Wedding(parse(text)) }

// Whether the shape has a hollow, is too low, and wets the guests.
pub fn faults(shape: Shape) -> (Bool, Bool, Bool) {
  (shape.has_hollow, shape.is_too_low, shape.wets_guests)
}

// Why the design can't be used, if it can't.
pub fn complaint(text: Str) -> Text? {
  _ = canopy_of(text) catch e { return e.message }
  none
}
