fn angles_in(text: Str) -> Text {
  angles = read_angles(text) else return "none"
  angles.map(angle => "{angle}").join(" ")
}

expect angles_in("22.5") == "22.50"
expect angles_in("360,-360,0.01,360") == "360.00 -360.00 0.01 360.00"
expect angles_in("0:90:30") == "0.00 30.00 60.00 90.00"
expect angles_in("0:89.99:30") == "0.00 30.00 60.00"
expect angles_in("20:0:15") == "20.00 5.00"
expect angles_in("-5:-5:1") == "-5.00"
expect angles_in("360:-360:720") == "360.00 -360.00"
expect angles_in("0.01:-0.01:0.01") == "0.01 0.00 -0.01"

expect angles_in(each("361", "0.001", "0,,5", "0,", ",", "a")) == "none"
expect angles_in(each("0:90", "0:90:", "0:90:1:1", "0,10:20:5", "0:20:5,10")) == "none"
expect angles_in(each("0:90:0", "90:0:-10", "0:0:720.01", "0:361:300", "-361:0:300")) == "none"
expect angles_in(each("0:100:1", "-360:360:0.01")) == "none"

test "a range takes every step that doesn't pass its end" (from: Angle, to: Angle, step: Step) {
  var expected = List<Int>(), next = from.units
  while min(from.units, to.units) <= next <= max(from.units, to.units) {
    expected.push(next)
    next += if to < from { -step.units } else { step.units }
  }

  angles = read_angles("{from}:{to}:{step}")
  if expected.size > 100 {
    expect angles is none
  } else {
    expect angles is some(found) and found.map(angle => angle.units) == expected
  }
}

test "a grid goes through b's angles for each of a's" {
  plan = Plan.grid(1, Both { a: [45, 0], b: [3, 1, 3] }) else panic("refused")
  expect plan.points.map(point => (point.a.units, point.b.units))
    == [(4500, 300), (4500, 100), (4500, 300), (0, 300), (0, 100), (0, 300)]
}

test "a plan has up to 100 points, and up to 600 s of counting" {
  (ms, size_a, size_b, is_allowed) = each(
    (6000, 10, 10, true),
    (6001, 10, 10, false),
    (1, 1, 100, true),
    (1, 101, 1, false),
    (1, 6, 17, false),
    (60_000, 2, 5, true),
    (60_000, 1, 11, false),
    (1, 0, 1, false),
  )
  angles = Both { a: List.filled(size_a, Angle.units(0)), b: List.filled(size_b, Angle.units(0)) }
  expect (Plan.grid(Length.units(ms), angles) is not none) == is_allowed
}
