// Sorts a count's pairs into bins by their delay, which is b's time less a's.
import ./correlator { Correlator }
import ./detector { Nanoseconds }

// These can cover the widest window, in one bin or in a bin for each tick.
pub type Start = Nanoseconds where -500 <= it <= 500
pub type Width = Nanoseconds where 0.1 <= it <= 2000
pub type BinCount = Int where 1 <= it <= 10_001

// A bin includes its lower edge, and not its upper one.
pub data Axis { start: Start, width: Width, bin_count: BinCount }

pub data Histogram { bins: List<Size>, included: Size, below: Size, above: Size }

fn Axis.edge(self, bin: Int) -> Int { @start.units + bin * @width.units }

pub fn Histogram.of(correlator: Correlator, axis: Axis) -> Histogram {
  // The bins total exactly the pairs included, and every other pair is below or above them.
  claim result.bins.sum() == result.included
  claim result.below + result.included + result.above == correlator.pair_count

  claim result.below == correlator.matches_between(-5000, axis.start.units)

  // Each bin has just the pairs whose delay is in it.
  claim result.bins.size == axis.bin_count
  claim every bin in 0..axis.bin_count {
    result.bins[bin] == correlator.matches_between(
      axis.start.units + bin * axis.width.units,
      axis.start.units + (bin + 1) * axis.width.units,
    )
  }

  start = axis.edge(0)
  end = axis.edge(axis.bin_count)
  var bins = List<Size>()
  for bin in 0..axis.bin_count {
    invariant bins.size == bin and bins.sum() == correlator.matches_between(start, axis.edge(bin))

    bins.push(correlator.pairs_between(axis.edge(bin), axis.edge(bin + 1)))
  }

  Histogram {
    bins,
    included: correlator.pairs_between(start, end),
    below: correlator.pairs_between(Int.min_value(), start),
    above: correlator.pairs_between(end, Int.max_value()),
  }
}
