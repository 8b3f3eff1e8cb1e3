test "a timestamp from just before a wrap is placed before it" {
  var watch = Stopwatch.start(65_000)
  watch.advance(3)
  expect watch.elapsed == 539
  expect watch.time_of(65_535) == 535
  expect watch.time_of(0) == 536
  expect watch.time_of(3) == 539
}

test "the stopwatch agrees with a clock that never wraps" (start: u16, gaps: List<u16>, age: u16) {
  var watch = Stopwatch.start(start), now = Int(start)
  for gap in gaps {
    now += gap
    watch.advance(u16.wrap(now))
    expect watch.elapsed == now - start
    expect watch.time_of(u16.wrap(now - age)) == now - age - start
  }
}
