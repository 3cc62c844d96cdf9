test "a polarizer turns at 50 degrees a second, and stops at its target" {
  start = Clock.monotonic()
  var polarizer = Polarizer()
  expect not polarizer.is_moving(start)

  polarizer.rotate(-22.5, start)
  expect polarizer.is_moving(start)
  expect polarizer.angle_at(start + 100ms) == -5
  expect polarizer.is_moving(start + 450ms - 1us)
  expect not polarizer.is_moving(start + 450ms)
  expect polarizer.angle_at(start + 1h) == -22.5
}

test "a new target turns it around from where it is" {
  start = Clock.monotonic()
  var polarizer = Polarizer()
  polarizer.rotate(90, start)
  polarizer.rotate(0, start + 1s)
  expect polarizer.angle_at(start + 1.5s) == 25
  expect polarizer.arrives() == start + 2s
}

test "a polarizer that is already at its target doesn't move" {
  now = Clock.monotonic()
  var polarizer = Polarizer()
  polarizer.rotate(0, now)
  expect not polarizer.is_moving(now)
}

test "a script that repeats its rotate until the polarizer arrives doesn't hold it up" {
  start = Clock.monotonic()
  var polarizer = Polarizer()
  for round in 0..18_000 { polarizer.rotate(45, start + 50us * round) }
  expect polarizer.angle_at(start + 900ms) == 45
  expect not polarizer.is_moving(start + 900ms)
}

// These are small, so that a rotate often comes between two hundredths of a degree.
type Hundredths = Int where -3 <= it <= 3
type Microseconds = Int where 0 <= it <= 700

test "a polarizer keeps up with a plain motor, however often it's redirected" (
  moves: List<(Hundredths, Microseconds)>,
) {
  // At 50° a second, the motor turns by 50 millionths of a degree in each microsecond.
  var now = Clock.monotonic(), polarizer = Polarizer(), millionths = 0
  for (hundredths, pause) in moves {
    target = Angle.units(hundredths)
    polarizer.rotate(target, now)
    for _ in 0..pause {
      millionths += 50 * (10_000 * hundredths - millionths).sign()
      now += 1us
      has_arrived = millionths == 10_000 * hundredths
      expect polarizer.is_moving(now) == (not has_arrived)
      expect (polarizer.angle_at(now) == target) == has_arrived
      expect (10_000 * polarizer.angle_at(now).units - millionths).abs() < 10_000
    }
  }
}
