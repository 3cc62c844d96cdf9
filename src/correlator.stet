// Matches detections into pairs as they come, and keeps only those that might still get a partner.
//
// Each detection takes the earliest free one on the other channel that's within the window. That
// finds as many pairs as any matching could, provided that each channel's detections come in order.
// The two channels needn't be in step with each other.
import ./channel { Both, Channel }
import ./detector { Nanoseconds }

// The furthest apart that a pair's detections may be.
pub type Window = Nanoseconds where 0 <= it <= 500

// A count can have millions of pairs, so only this many keep their times.
const max_listed = 1000

// The positions of a pair's two detections, each among all of its channel's, and b's time less a's.
data Match { a: Int, b: Int, delay: Int }

pub type Correlator {
  pub readonly window: Window,
  pub readonly singles: Both<Size> = Both { a: 0, b: 0 },
  pub readonly pair_count: Size = 0,
  pub readonly first_pairs: List<Both<Int>> = [],
  by_delay: List<Size>,  // how many pairs have each delay, in ticks from minus the window

  // The latest detections of one channel. If both had some waiting, the earliest could be settled.
  waiting: Deque<Int> = Deque(),
  waiting_channel: Channel = :a,

  // The whole history, which only the claims use.
  times_a: ProofOnly<List<Int>> = proof_only([]),
  times_b: ProofOnly<List<Int>> = proof_only([]),
  matches: ProofOnly<List<Match>> = proof_only([]),
}
  // The totals are those of the history.
  claim @singles.a == @times_a.size and @singles.b == @times_b.size
  claim @pair_count == @matches.size
  claim @by_delay.size == 2 * @window.units + 1
  claim every at in 0..@by_delay.size {
    @by_delay[at] == @matches.count(pair => pair.delay == at - @window.units)
  }

  // No detection is in two pairs.
  claim every later in 0..@matches.size {
    every earlier in 0..later {
      @matches[earlier].a != @matches[later].a and @matches[earlier].b != @matches[later].b
    }
  }

  // Each pair is two real detections, which have stopped waiting and are within the window.
  claim every pair in @matches {
    0 <= pair.a < @settled(:a)
      and 0 <= pair.b < @settled(:b)
      and pair.delay == @times_b[pair.b] - @times_a[pair.a]
      and pair.delay.abs() <= @window.units
  }

  // The pairs that are listed are the first ones that were counted.
  claim @first_pairs.size == min(@matches.size, 1000)
  claim every at, pair in @first_pairs {
    pair.a == @times_a[@matches[at].a] and pair.b == @times_b[@matches[at].b]
  }

  // There are never more pairs than either channel has detections.
  claim @pair_count <= @settled(:a) and @pair_count <= @settled(:b)

  claim every at in 0..@waiting.size {
    @waiting[at] == @times(@waiting_channel)[@settled(@waiting_channel) + at]
  }

spec fn Correlator.times(self, channel: Channel) -> [Int] {
  if channel == :a { @times_a } else { @times_b }
}

// How many of a channel's detections have been paired or passed over.
spec fn Correlator.settled(self, channel: Channel) -> Int {
  @singles.at(channel) - if channel == @waiting_channel { @waiting.size } else { 0 }
}

pub fn Correlator.new(window: Window) -> Correlator {
  Correlator { window, by_delay: List.filled(2 * window.units + 1, 0) }
}

pub fn Correlator.add(edit self, channel: Channel, time: Int) {
  claim @times_a == old @times_a + if channel == :a { [time] } else { [] }
  claim @times_b == old @times_b + if channel == :b { [time] } else { [] }

  if channel != @waiting_channel { @skip_to(time) }
  if @waiting.is_empty() { @waiting_channel = channel }

  if channel == @waiting_channel {
    @waiting.push_back(time)
  } else if @waiting[0] - time <= @window.units {
    var pair = Both { a: @waiting[0], b: @waiting[0] }
    pair.at(channel) = time
    delay = pair.b - pair.a
    @matches = proof_only(@matches + [Match { a: @settled(:a), b: @settled(:b), delay }])
    @by_delay[delay + @window.units] += 1
    if @first_pairs.size < max_listed { @first_pairs.push(pair) }
    @waiting.pop_front()
    @pair_count += 1
  }

  @singles.at(channel) += 1
  match channel {
    :a => @times_a = proof_only(@times_a + [time])
    :b => @times_b = proof_only(@times_b + [time])
  }
}

// Passes over the waiting detections that are too early to pair with one at `time` or later.
pub fn Correlator.skip_to(edit self, time: Int) {
  claim @waiting.is_empty() or time - @waiting[0] <= @window.units

  while @waiting.first() is some(earliest) and time - earliest > @window.units {
    @waiting.pop_front()
  }
}

pub spec fn Correlator.matches_between(self, from: Int, until: Int) -> Int {
  @matches.count(pair => from <= pair.delay < until)
}

// Returns how many pairs have a delay of at least `from` ticks and less than `until`.
pub fn Correlator.pairs_between(self, from: Int, until: Int) -> Size {
  claim result == @matches_between(from, until)

  window = @window.units
  first = max(from, -window)
  var total: Size = 0
  for delay in first..min(until, window + 1) { total += @by_delay[delay + window] }

  total
}
