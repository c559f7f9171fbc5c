// The text of designs that several test files share. None of this calls the program.

// Millimetres, as a design writes them.
pub fn written(millimetres: Int) -> Text { (F64(millimetres) / 1000.0).to_fixed(3) }

// A 4 m square with one knot, k, in the middle. Each corner is given a list of heights.
pub fn square(sw: Str, se: Str, ne: Str, nw: Str) -> Text {
  """
    pole sw 0 0 {sw}
    pole se 4 0 {se}
    pole ne 4 4 {ne}
    pole nw 0 4 {nw}
    knots k
    cord 1 sw se ne nw sw
    cord 1 sw k ne
    cord 1 se k nw

    """
}

// Two panels, each 4 m by 10 m, on either side of the cord c-d. The heights are those of a to f.
//
//     b  d  f
//     a  c  e
pub fn valley(heights: [Str]) -> Text {
  """
    wall a 0 0 {heights[0]}
    wall b 0 10 {heights[1]}
    pole c 4 0 {heights[2]}
    pole d 4 10 {heights[3]}
    wall e 8 0 {heights[4]}
    wall f 8 10 {heights[5]}
    cord 1 a b d f e c a
    cord 1 c d
    span 11

    """
}

// A net of 1 m squares whose nodes have names such as n2_0. A node is a pole if `heights_at` lists
// any heights for it, and otherwise a knot.
pub fn grid(size: Int, heights_at: fn(Int, Int) -> Text) -> Text {
  var text = ""
  for y in 0..size {
    for x in 0..size {
      heights = heights_at(x, y)
      text.add(
        if heights.is_empty() { "knots n{x}_{y}\n" } else { "pole n{x}_{y} {x} {y} {heights}\n" }
      )
      if x > 0 { text.add("cord 1 n{x - 1}_{y} n{x}_{y}\n") }
      if y > 0 { text.add("cord 1 n{x}_{y - 1} n{x}_{y}\n") }
    }
  }

  text
}

pub fn is_corner(size: Int, x: Int, y: Int) -> Bool { x % (size - 1) == 0 and y % (size - 1) == 0 }

pub fn is_edge(size: Int, x: Int, y: Int) -> Bool { x % (size - 1) == 0 or y % (size - 1) == 0 }

// Two wall anchors and two poles, which have these heights. This has ten lines.
pub fn veranda(sw: Str = "3.1 2.6 2.5", se: Str = "3.4 2.7 2.9") -> Text {
  """
    wall nw 0 4.1 3.4
    wall ne 5.2 4.3 3.4
    pole sw 0 0 {sw}
    pole se 5 0 {se}
    knots a b
    cord 2 nw ne se sw nw
    cord 1 nw a b ne
    cord 1.1 sw a
    cord 1 se b
    seating guests 1.5 0.8 3.5 3

    """
}

// Two conditions for the veranda.
pub const five_days = "condition downpour weight 40\ncondition day-five weight 30 tension 300\n"
