type Step = on(Microstrain?) | off(Microstrain?)

fn latest_after(steps: [Step]) -> Cycle? {
  var tracker = Tracker.new()
  for step in steps {
    match step {
      :on(change) => tracker.add_round(change, true)
      :off(change) => tracker.add_round(change, false)
    }
  }

  tracker.latest
}

test "the peak is the movement of greatest size, and the earliest in a tie" {
  expect latest_after([:off(0), :on(30), :on(-50), :on(40), :off(90)])?.peak == -50
  expect latest_after([:off(0), :on(-50), :on(50), :off(0)])?.peak == -50
  expect latest_after([:off(0), :on(50), :on(-50), :off(0)])?.peak == 50
}

test "a later cycle starts from the last recovery round, and forgets the earlier ones" {
  expect latest_after([
    :off(0),
    :on(each(500, none)),
    :off(each(90, none)),
    :off(80),
    :on(100),
    :on(50),
    :off(81),
  ]) == Cycle { start: 80, peak: -30 }
}

test "a cycle needs every change in it, and the one before it" {
  expect latest_after([:off(0), :on(none), :on(50), :off(0)]) is none
  expect latest_after([:off(0), :on(50), :on(none), :off(0)]) is none
  expect latest_after([:off(0), :on(50), :off(0), :off(none), :on(50), :off(0)]) is none
}

test "a change that's missing from one recovery round doesn't spoil the next" {
  expect latest_after([:off(0), :on(50), :off(none), :off(1)]) == Cycle { start: 0, peak: 50 }
}
