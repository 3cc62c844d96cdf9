test "the source and the stray light add up to trip a detector, just past the limit" {
  var optics = Optics()
  optics.set_stray_light(:b, 990_000)
  expect not optics.arms.b.is_tripped

  optics.set_source(20_001)
  expect optics.arms.b.is_tripped and not optics.arms.a.is_tripped
}

test "a detector stays off when the light goes, until it is restarted" {
  channel = each(Channel.all)
  var optics = Optics()
  optics.set_stray_light(channel, 1_000_000_000)
  expect optics.restart(channel) fails StillTooBright { .. }

  optics.set_stray_light(channel, 0)
  expect optics.arms.at(channel).is_tripped
  optics.restart(channel)
  expect not optics.arms.at(channel).is_tripped
}
