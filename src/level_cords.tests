// Cords that are too level to drain.
import ./helpers { shape_of }
import ./samples { valley, written }

// The heights are as `valley` takes them.
fn pools(heights: [Str], extra: Str = "") -> Bool {
  not shape_of(valley(heights) + extra).level_cords.is_empty()
}

test "a level cord holds water if the cloth rises on both sides, and not if it falls on either" {
  expect pools(["4", "4", "3", "3", "4", "4"])
  expect not pools(["2", "2", "3", "3", "2", "2"])
  expect not pools(["4", "4", "3", "3", "2", "2"]) and not pools(["2", "2", "3", "3", "4", "4"])
}

test "a cord needs the least fall along it" {
  expect pools(["4", "4", "3", "3.099", "4", "4"]) and pools(["4", "4", "3.099", "3", "4", "4"])
  expect not pools(["4", "4", "3", "3.1", "4", "4"]) and not pools(["4", "4", "3.1", "3", "4", "4"])
  expect pools(["4", "4", "3", "3", "4", "4"], "fall 0")
  expect not pools(["4", "4", "3", "3.001", "4", "4"], "fall 0")
}

test "the cloth beside a level cord needs the least fall" {
  expect pools(["4", "4", "3", "3", "2.961", "2.961"])
  expect not pools(["4", "4", "3", "3", "2.96", "2.96"])
  expect pools(["4", "4", "3", "3", "3", "3"], "fall 0")
  expect not pools(["4", "4", "3", "3", "2.999", "2.999"], "fall 0")
}

test "0.8% along a cord and 0.6% across it make 1%" {
  expect not pools(["4", "4", "3", "3.08", "2.976", "3.056"])
  expect pools(["4", "4", "3", "3.08", "2.977", "3.057"])
}

test "a way out at each end doesn't drain the middle" {
  expect pools(["2.9", "4", "3", "3", "4", "2.9"])
  expect not pools(["2", "3.1", "3", "3", "3.1", "2"])
}

test "a level cord pools, though the cords beyond both its ends fall and bend a little" {
  (south, north) = (each("3.99", "4", "4.01"), each("3.99", "4", "4.01"))
  low = each("2.5", "0.5")
  shape = shape_of("""
    pole c 4 2 3
    pole d 4 8 3
    pole south {south} 0 {low}
    pole north {north} 10 {low}
    wall a 0 0 4
    wall b 0 10 4
    wall e 8 0 4
    wall f 8 10 4
    cord 1 a b north f e south a
    cord 1 south c d north
    span 11
    """)
  expect shape.level_cords == [Link { from: 0, to: 1 }]
}

test "a panel of five corners drains a level cord only if it falls to all the other three" {
  (e, f, g) = (each(2, 4), each(2, 4), each(2, 4))
  shape = shape_of("""
    wall a 0 0 4
    wall b 0 10 4
    pole c 4 0 3
    pole d 4 10 3
    wall e 8 0 {e}
    wall f 8 10 {f}
    wall g 9 5 {g}
    cord 1 a b d f g e c a
    cord 1 c d
    span 11
    """)
  expect shape.level_cords.is_empty() == (e == 2 and f == 2 and g == 2)
}

type Step = Int where -3 <= it <= 3

test "a level cord pools just when both sides fail to drain at some point on it" (
  steps: [Step; 4],
) {
  // Each side is a ruled surface, with its far edge 4 m away, so it has to fall by 40 mm.
  [a, b, e, f] = steps.map(step => Int(step) * 40) else panic("there are four")
  points = List.filled_by(5041, at => at)
  stands = points.any(at => min(a * (5040 - at) + b * at, e * (5040 - at) + f * at) > -40 * 5040)
  heights: List<Text> = [a, b, 0, 0, e, f].map(mm => written(3000 + mm))
  expect pools(heights.map(height => height[..])) == stands
}

test "a level cord pools below a tall pole at the far end of its panel" {
  shape = shape_of("""
    pole a 0 0 3
    pole b 4 0 3
    pole c 4 2 2.9
    pole d 2 5 6
    pole e 0 2 2.9
    wall f 2 -3 4
    cord 1 a b c d e a f b
    """)
  expect shape.level_cords == [Link { from: 0, to: 1 }]
}

test "a level cord pools beside a high anchor that's in line with it" {
  shape = shape_of("""
    wall a 0 0 3
    wall n 3 0 3
    wall q 5.5 0 3.9
    wall p 0 0.5 2.6
    wall s 3 -2 3.9
    cord 1 a n q p a s q
    cord 1 n s
    """)
  expect shape.level_cords == [Link { from: 0, to: 1 }]
}
