// Works out a finished count's numbers. They depend only on what the count recorded, so no photon
// is generated until someone asks, and everyone who asks gets the same answer.
import random
import ./channel { Both }
import ./correlator { Correlator }
import ./count { Count, Settings, slice_ms }
import ./detector { max_jitter, ticks_per_ms }
import ./photons { PhotonStream }

pub data Measurement { count: Count, correlator: Correlator }

// All that a table needs of a measurement.
pub data Row { count: Count, singles: Both<Size>, pairs: Size }

pub fn Measurement.row(self) -> Row {
  Row { count: @count, singles: @correlator.singles, pairs: @correlator.pair_count }
}

pub fn measure(count: Count) -> Measurement {
  claim result.count == count and result.correlator.window == count.settings.window

  // The slices cover the count from end to end, and each has the rates of its own start.
  claim PhotonStream.run.calls.size == count.length.units.ceil_div(10)
  claim before PhotonStream.run(_, rates, from, until, _) {
    ms = 10 * PhotonStream.run.calls.size
    ms < count.length.units
      and from == ms * 10_000_000
      and until == min(ms + 10, count.length.units) * 10_000_000
      and identical(rates, photons.rates_at(count.optics_at(ms), count.time_at(ms)))
  }

  Settings { seed, counts_since_seed, window, delays } = count.settings
  var stream = PhotonStream(random.stream(seed, counts_since_seed))
  var correlator = Correlator(window)
  length_ms = count.length.units
  for slice in 0..length_ms.ceil_div(slice_ms) {
    invariant PhotonStream.run.calls.size == slice

    from_ms = slice * slice_ms
    rates = photons.rates_at(count.optics_at(from_ms), count.time_at(from_ms))
    until = min(from_ms + slice_ms, length_ms) * ticks_per_ms
    stream.run(rates, from_ms * ticks_per_ms, until, (channel, time) => {
      correlator.add(channel, time + delays.at(channel).units)
    })

    // No later detection can come before this. Without it, all of one channel's detections would
    // wait in memory while the other's detector is off.
    correlator.skip_to(until - max_jitter + min(delays.a, delays.b).units)
  }

  Measurement { count, correlator }
}
