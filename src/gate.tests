import ./board { Capture, queue_depth }

// A board that plays back edges at known times, which start with a rising one. Unlike the rig's,
// its pauses can run as late as the port allows.
type Tape { now: Int, edges: List<Int>, lateness: Int, taken: Int = 0, has_overrun: Bool = false }

Tape is Board {
  fn select(edit self, _channel: Size) {}
  fn drive_coil(edit self, _millihertz: Int) {}
  fn stop_coil(edit self) {}
  fn thermistor(edit self) -> u16 { 0 }
  fn clear_captures(edit self) {}
  fn pause(edit self, ticks: Size) { @now += ticks + @lateness }
  fn timer(edit self) -> u16 { u16.wrap(@now) }

  fn next_capture(edit self) -> Capture {
    @now += 40
    if @has_arrived(@taken + queue_depth) { @has_overrun = true }
    if @has_overrun { return :overrun }
    if not @has_arrived(@taken) { return :empty }
    stamp = u16.wrap(@edges[@taken])
    @taken += 1
    if @taken % 2 == 1 { :rising(stamp) } else { :falling(stamp) }
  }
}

fn Tape.has_arrived(self, index: Int) -> Bool { @edges.get(index) is some(time) and time <= @now }

// The gate opens when the timer shows `start`, and the times count from then.
fn play(times: [Int], start: u16, lateness: Int) -> List<Pulse> {
  var tape = Tape { now: start, edges: times.map(time => time + start), lateness }
  with Board = edit tape { capture_gate() }
}

// Edges that repeat these gaps until after the gate has closed.
fn edges_apart(gaps: [Int]) -> List<Int> {
  var times = List<Int>(), time = 0
  while time <= 420_000 {
    time += gaps[times.size % gaps.size]
    times.push(time)
  }

  times
}

fn pairs_in_gate(times: [Int]) -> List<Pulse> {
  var pulses = List<Pulse>()
  for i in 1..times.size by 2 {
    if times[i] <= 400_000 { pulses.push(Pulse { rise: times[i - 1], fall: times[i] }) }
  }

  pulses
}

// From half a period of the highest pitch to over two wraps.
type Gap = Int where 333 <= it <= 140_000
type Gaps = List<Gap> where 1 <= it.size <= 8
type Lateness = Int where 0 <= it <= 4000

test "each pulse gets its true time, wherever the timer wraps" (
  gaps: Gaps,
  start: u16,
  lateness: Lateness,
) {
  times = edges_apart(gaps.map(gap => Int(gap)))
  expect play(times, start, lateness) == pairs_in_gate(times)
}

test "the highest pitch and gaps of a whole wrap are timed, though every pause is 1 ms late" {
  times = edges_apart([each(333, 65_535, 65_536, 65_537, 131_072, 200_000)])
  expect play(times, each<u16>(0, 1, 65_535), 4000) == pairs_in_gate(times)
}

test "a gate that lost an edge gives no pulses, even if it was nearly over" {
  burst = each(0, 200_000, 399_000)
  times = (edges_apart([2500]) + List.filled(queue_depth + 1, burst)).sorted()
  expect play(times, 0, 0) fails :overrun
}
