// What a count or a scan has seen of the light and the detectors, which gives two of its marks.
import ./optics { Light, Optics }

pub type Lighting {
  pub readonly at_start: Light,
  pub readonly saw_trip: Bool = false,
  pub readonly saw_change: Bool = false,
}

// A detector that's already off counts as a trip.
pub fn Lighting.new(optics: Optics) -> Lighting {
  var lighting = Lighting { at_start: optics.light }
  lighting.observe(optics)
  lighting
}

// Takes note of the optics as they are from now on.
pub fn Lighting.observe(edit self, optics: Optics) {
  if optics.arms.a.is_tripped or optics.arms.b.is_tripped { @saw_trip = true }
  if optics.light != @at_start { @saw_change = true }
}

pub fn Lighting.is_marked(self) -> Bool { @saw_trip or @saw_change }
