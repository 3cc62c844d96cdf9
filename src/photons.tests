test "under the most light, a channel's detections are in order and a dead time apart" {
  var optics = Optics()
  optics.set_source(2_000_000)
  rates = rates_at(optics, Clock.monotonic())
  var stream = PhotonStream(random.new(7)), tags = Both { a: List<Int>(), b: List<Int>() }

  // The runs are short, so that many dead times span two of them.
  for run in 0..20_000 {
    from = run * 10_000
    stream.run(rates, from, from + 10_000, (channel, tag) => tags.at(channel).push(tag))
  }

  for channel in Channel.all {
    times = tags.at(channel)
    gaps = List.filled_by(times.size - 1, at => times[at + 1] - times[at])
    expect gaps.min() is some(shortest) and 484 <= shortest <= 510
  }
}
