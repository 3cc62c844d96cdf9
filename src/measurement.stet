// Works out a finished count's numbers. They depend only on what the count recorded, so no photon
// is generated until someone asks, and everyone who asks gets the same answer.
import random
import ./correlator { Correlator }
import ./count { Count, Settings, slice_ms }
import ./detector { max_jitter, ticks_per_ms }
import ./photons { PhotonStream }

pub data Measurement { count: Count, correlator: Correlator }

pub fn measure(count: Count) -> Measurement {
  Settings { seed, counts_since_seed, window, delays } = count.settings
  var stream = PhotonStream(random.stream(seed, counts_since_seed))
  var correlator = Correlator(window)
  length_ms = count.length.units
  for from_ms in 0..length_ms by slice_ms {
    rates = photons.rates_at(count.optics_at(from_ms), count.started + Duration.from_ms(from_ms))
    until = min(from_ms + slice_ms, length_ms) * ticks_per_ms
    stream.run(rates, from_ms * ticks_per_ms, until, (channel, time) => {
      correlator.add(channel, time + delays.at(channel).units)
    })

    // No later detection can come before this. Without it, all of one channel's detections would
    // wait in memory while the other's detector is off.
    correlator.skip_to(until - max_jitter + min(delays.a, delays.b).units)
  }

  Measurement { count, correlator }
}
