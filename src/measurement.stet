// Works out a finished count's numbers. They depend only on what the count recorded, so no photon
// is generated until someone asks, and everyone who asks gets the same answer.
import random
import ./channel { Both }
import ./count { Count, slice_ms }
import ./detector { ticks_per_ms }
import ./photons { PhotonStream }

pub data Measurement { count: Count, singles: Both<Size> }

pub fn measure(count: Count) -> Measurement {
  var stream = PhotonStream(random.stream(count.settings.seed, count.settings.counts_since_seed))
  var singles = Both<Size> { a: 0, b: 0 }
  length_ms = count.length.units
  for from_ms in 0..length_ms by slice_ms {
    until_ms = min(from_ms + slice_ms, length_ms)
    rates = photons.rates_at(count.optics_at(from_ms), count.started + Duration.from_ms(from_ms))
    stream.run(rates, from_ms * ticks_per_ms, until_ms * ticks_per_ms, (channel, _) => {
      singles.at(channel) += 1
    })
  }

  Measurement { count, singles }
}
