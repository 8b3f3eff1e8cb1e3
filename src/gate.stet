// Takes the edges of one gate from the board's queue, and pairs them into pulses.
import ./board { Board }
import ./note { GateTime, Pulse, Rejection, gate_ticks }
import ./timer { Stopwatch, ticks_per_ms }

// Short enough that the queue can't fill at the highest pitch, nor the timer wrap between counts.
const poll_ticks = ticks_per_ms / 2

// Collects the pulses of one gate that opens now.
pub fn capture_gate() -> List<Pulse> {
  // The watch starts before the queue is cleared, so that every edge in the queue is later.
  var watch = Stopwatch.start(Board.timer())
  Board.clear_captures()

  var pulses = List<Pulse>(), rise: GateTime? = none
  loop {
    capture = Board.next_capture()

    // The timer is read second. An edge that came after its count would look almost a wrap old.
    watch.advance(Board.timer())
    match capture {
      :rising(stamp) => {
        time = watch.time_of(stamp)
        if time > gate_ticks { return pulses }
        rise = time
      }
      :falling(stamp) => {
        time = watch.time_of(stamp)
        if time > gate_ticks { return pulses }
        if rise.take() is some(start) { pulses.push(Pulse { rise: start, fall: time }) }
      }
      :empty => if watch.elapsed > gate_ticks { return pulses } else { Board.pause(poll_ticks) }
      :overrun => fail Rejection.overrun
    }
  }
}
