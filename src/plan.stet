// What a scan is asked to do: the angles of its points, and how long to count at each.
import ./channel { Both }
import ./count { Length }
import ./polarizer { Angle, Degrees }

const max_points = 100
const max_counting_ms = 600_000

type Step = Degrees where 0.01 <= it <= 720

pub type Plan { pub readonly length: Length, pub readonly points: List<Both<Angle>> }
  claim 1 <= @points.size <= 100 and @points.size * @length.units <= 600_000

// For each of a's angles, the points are each of b's. Returns none if that's over a limit.
pub fn Plan.grid(length: Length, angles: Both<List<Angle>>) -> Plan? {
  spec total = angles.a.size * angles.b.size
  claim (result is not none) == (1 <= total <= 100 and total * length.units <= 600_000)
  claim if result is some(plan) {
    plan.length == length and plan.points.size == total and every at, point in plan.points {
      point.a == angles.a[at / angles.b.size] and point.b == angles.b[at % angles.b.size]
    }
  }

  size = angles.a.size * angles.b.size
  if size == 0 or size > max_points or size * length.units > max_counting_ms { return none }
  points = List.filled_by(size, at => {
    Both { a: angles.a[at / angles.b.size], b: angles.b[at % angles.b.size] }
  })

  Plan { length, points }
}

// Reads either angles with commas between them, or FROM:TO:STEP.
pub fn read_angles(text: Str) -> List<Angle>? {
  if text.split(':').list() is [from, to, step] {
    return range(try read_angle(from), try read_angle(to), try Step.of(try Degrees.read(step)))
  }

  var angles = List<Angle>()
  for angle in text.split(',') { angles.push(try read_angle(angle)) }
  angles
}

fn read_angle(text: Str) -> Angle? { Angle.of(try Degrees.read(text)) }

// Goes from `from` toward `to`, and never passes it. Returns none if no scan could have that many.
fn range(from: Angle, to: Angle, step: Step) -> List<Angle>? {
  size = (to.units - from.units).abs() / step.units + 1
  if size > max_points { return none }
  stride = if from <= to { step.units } else { -step.units }
  List.filled_by(size, at => Angle.units(from.units + at * stride))
}
