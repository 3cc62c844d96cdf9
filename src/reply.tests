import ./correlator { Correlator }
import ./optics { Optics }

test "each pair's times are listed exactly, even before the count's start" {
  var correlator = Correlator(20)
  for (a, b) in [(-5, 68), (12_345, 12_300)] {
    correlator.add(:a, a)
    correlator.add(:b, b)
  }

  count = Count(3, 1, Settings {}, Optics(), Clock.monotonic())
  expect first_pairs(Measurement { count, correlator })
    == "ok count=3 valid=yes moved=no tripped=no light_changed=no pairs=2 listed=2"
      + " times=-0.5:6.8,1234.5:1230.0"
}
