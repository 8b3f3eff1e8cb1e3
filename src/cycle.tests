// A round that's inside a cycle or outside one, with the change that it gave.
type Step = inside(Microstrain?) | outside(Microstrain?)

fn latest_after(steps: [Step]) -> Cycle? {
  var tracker = Tracker.new()
  for step in steps {
    match step {
      :inside(change) => tracker.add_round(change, is_in_cycle: true)
      :outside(change) => tracker.add_round(change, is_in_cycle: false)
    }
  }

  tracker.latest
}

test "the peak is the movement of greatest size, and the earliest in a tie" {
  expect latest_after([:outside(0), :inside(30), :inside(-50), :inside(40), :outside(90)])?.peak
    == -50
  expect latest_after([:outside(0), :inside(-50), :inside(50), :outside(0)])?.peak == -50
  expect latest_after([:outside(0), :inside(50), :inside(-50), :outside(0)])?.peak == 50
}

test "a later cycle starts from the last recovery round, and forgets the earlier ones" {
  expect latest_after([
    :outside(0),
    :inside(each(500, none)),
    :outside(each(90, none)),
    :outside(80),
    :inside(100),
    :inside(50),
    :outside(81),
  ]) == Cycle { start: 80, peak: -30 }
}

test "a cycle needs every change in it, and the one before it" {
  expect latest_after([:outside(0), :inside(none), :inside(50), :outside(0)]) is none
  expect latest_after([:outside(0), :inside(50), :inside(none), :outside(0)]) is none
  expect latest_after([
    :outside(0),
    :inside(50),
    :outside(0),
    :outside(none),
    :inside(50),
    :outside(0),
  ]) is none
}

test "a change that's missing from one recovery round doesn't spoil the next" {
  expect latest_after([:outside(0), :inside(50), :outside(none), :outside(1)])
    == Cycle { start: 0, peak: 50 }
}
