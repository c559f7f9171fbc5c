import ./helpers { complaint }

test "a design's lines can come in any order, and its anchors are numbered first" {
  read = parse("""
    cord 2 मंडप k gate  # two cords
    knots k
    pole मंडप 0 0 3.5 3

    wall gate 4 -1.25 2.75
    seating family 1 1 2 3
    tension 100
    fall 2
    """)
  expect read.names == ["मंडप", "gate", "k"]
  expect read.anchors == [
    Anchor { kind: :pole, at: point(0.0, 0.0), heights: [3_500_000, 3_000_000] },
    Anchor { kind: :wall, at: point(4.0, -1.25), heights: [2_750_000] },
  ]
  expect read.cords == [
    Cord { ends: Link { from: 0, to: 2 }, tautness: 2000 },
    Cord { ends: Link { from: 2, to: 1 }, tautness: 2000 },
  ]
  expect read.cords.map(cord => read.density_of(cord)) == [200.0, 200.0]
  expect read.seating[0].outline.signed_area() == 2.0
  expect read.settings == Settings {
    headroom: 2_400_000,
    clearance: 2_000_000,
    splash: 0.5,
    fall: 0.02,
    weight: 10.0,
    tension: 100_000,
    span: 6000,
  }
}

test "a file from Windows is read" {
  expect parse("\u{feff}knots a\r\nknots b\r\n").names == ["a", "b"]
}

// This is line 1 of each design that has a mistake.
const two_knots = "knots a b\n"

test "each mistake is reported with its line" {
  (line, message) = each(
    ("tent 3", "a line can't begin with 'tent'"),
    ("wall w 0 0", "expected wall NAME X Y HEIGHT"),
    ("wall w 0 0 3 4", "expected wall NAME X Y HEIGHT"),
    ("wall a 0 0 3", "there's already a node called a"),
    ("pole p 0 0", "expected pole NAME X Y HEIGHT..."),
    ("pole p 0 0 3 -1", "the height -1 is below the ground"),
    ("pole p 0 0 3 3.0", "the height 3.0 is listed twice"),
    ("knots", "expected knots NAME..."),
    ("knots \u{1b}", "a name has a control character"),
    ("cord 1 a", "expected cord TAUTNESS NODE NODE..."),
    ("cord 0 a b", "tautness has to be above 0, since a cord can only pull"),
    ("cord -1 a b", "tautness has to be above 0, since a cord can only pull"),
    ("cord 1 a c", "there's no node called c"),
    ("cord 1 a a", "a cord can't join a to itself"),
    ("cord 1 a b a", "b and a are already joined"),
    ("seating s 0 0 1 1 2", "expected seating NAME X Y X Y..."),
    ("seating s 0 0 0 1", "the outline of s crosses or touches itself"),
    ("seating s 0 0 1 1 1 0 0 1", "the outline of s crosses or touches itself"),
    ("tension 0", "tension has to be above 0"),
    ("span 0", "span has to be above 0"),
    ("span -1", "span has to be above 0"),
    ("weight -1", "weight can't be negative"),
    ("headroom", "expected headroom NUMBER"),
    ("condition", "expected condition NAME SETTING VALUE..."),
    ("condition wet", "expected condition NAME SETTING VALUE..."),
    ("condition weight 30", "expected condition NAME SETTING VALUE..."),
    ("condition wet weight 30 tension", "expected condition NAME SETTING VALUE..."),
    ("condition usual weight 30", "usual is the name for the design's own settings"),
    ("condition \u{1b} weight 30", "a name has a control character"),
    ("condition wet weight 30 weight 30", "weight is set twice"),
    ("condition wet weight -1", "weight can't be negative"),
    ("condition wet splash -1", "splash can't be negative"),
    ("condition wet tension 0", "tension has to be above 0"),
  )
  expect complaint("{two_knots}{line}") == "line 2: {message}"
}

test "nothing is given twice" {
  expect complaint("{two_knots}fall 1\nfall 1") == "line 3: fall is set twice"
  expect complaint("{two_knots}seating s 0 0 1 1\nseating s 2 2 3 3")
    == "line 3: there's already seating called s"
  expect complaint("{two_knots}condition wet weight 30\ncondition wet splash 1")
    == "line 3: there's already a condition called wet"
}

test "a condition takes what it doesn't set from the design, and not from another condition" {
  read = parse("""
    weight 12
    condition wet weight 30
    condition slack splash 0 tension 300
    tension 400
    fall 2
    """)
  expect read.settings == parse("weight 12\ntension 400\nfall 2").settings
  expect read.conditions == [
    Condition { name: "wet", settings: Settings { ..read.settings, weight: 30.0 } },
    Condition {
      name: "slack",
      settings: Settings { ..read.settings, splash: 0.0, tension: 300_000 },
    },
  ]
}

test "a condition sets nothing but weight, tension and splash" {
  word = each("headroom", "clearance", "fall", "span", "wind")
  expect complaint("{two_knots}condition wet weight 30 {word} 3")
    == "line 2: a condition can set weight, tension or splash, not '{word}'"
}

test "a number is never rounded or cut to fit" {
  word = each("nan", "inf", "2.4m", "2.4001", "100000.001", "99999999999999999999999")
  start = each("headroom", "condition wet weight")
  expect complaint("{two_knots}{start} {word}")
    == "line 2: expected a number from -100000 to 100000 with up to 3 decimals, not '{word}'"
}

test "the slackest cord still pulls" {
  read = parse("knots a b\ncord 0.001 a b\ntension 0.001")
  expect read.density_of(read.cords[0]) == 1e-6
}

expect parse("span 0.001").settings.span == 1

const tied = "wall w 0 0 3\npole p 4 0 3\ncord 1 w a b p"

test "limits are kept in the order written, and a cord may be named either way" {
  read = parse("limit cord 100000 p b a\nknots a b\nlimit pull 700.0 p w\n{tied}\nlimit lift 0 p")
  expect read.limits == [
    Limit { kind: :cord, at: 2, on: "p b", allowed: 100_000 },
    Limit { kind: :cord, at: 1, on: "b a", allowed: 100_000 },
    Limit { kind: :pull, at: 1, on: "p", allowed: 700 },
    Limit { kind: :pull, at: 0, on: "w", allowed: 700 },
    Limit { kind: :lift, at: 1, on: "p", allowed: 0 },
  ]
}

test "each mistake in a limit is reported with its line" {
  (line, message) = each(
    ("limit", "expected limit pull, limit lift or limit cord"),
    ("limit push 5 w", "expected limit pull, limit lift or limit cord"),
    ("limit pull 5", "expected limit pull NEWTONS ANCHOR..."),
    ("limit lift w", "expected limit lift NEWTONS ANCHOR..."),
    ("limit cord 5 w", "expected limit cord NEWTONS NODE NODE..."),
    ("limit pull 5 w x", "there's no node called x"),
    ("limit cord 5 w a x", "there's no node called x"),
    ("limit pull 5 a", "a is a knot, not a wall or a pole"),
    ("limit lift 5 p b", "b is a knot, not a wall or a pole"),
    ("limit cord 5 w a p", "no cord joins a and p"),
    ("limit cord 5 a a", "no cord joins a and a"),
    ("limit pull 5 w p w", "there's already a pull limit on w"),
    ("limit cord 5 w a w", "there's already a cord limit on a w"),
  )
  expect complaint("{two_knots}{line}\n{tied}") == "line 2: {message}"
}

test "of two limits of one kind on the same thing, the later is refused" {
  expect complaint("{two_knots}limit lift 5 p\nlimit lift 5 p\n{tied}")
    == "line 3: there's already a lift limit on p"
  expect complaint("{two_knots}limit cord 5 a b\nlimit cord 6 b a\n{tied}")
    == "line 3: there's already a cord limit on b a"
}

test "a limit is a whole number from 0 to 100000" {
  word = each("-1", "100001", "0.5", "-0.5", "700.001", "5N", "nan", "99999999999999999999999")
  expect complaint("{two_knots}limit {each("pull", "lift", "cord")} {word} w p\n{tied}")
    == "line 2: expected a whole number of newtons from 0 to 100000, not '{word}'"
}

test "drains may be on any kind of node, on several lines anywhere in the design" {
  expect parse("drain b w\nknots a b\n{tied}\ndrain p  # by the tank").drains == [3, 0, 1]
}

test "each mistake in a drain is reported with its line" {
  (lines, message) = each(
    ("drain", "line 2: expected drain NODE..."),
    ("drain  # a", "line 2: expected drain NODE..."),
    ("drain a x", "line 2: there's no node called x"),
    ("drain a b a", "line 2: there's already a drain at a"),
    ("drain a b\ndrain b", "line 3: there's already a drain at b"),
  )
  expect complaint("{two_knots}{lines}\n{tied}") == message
}
