// The readout board: a multiplexer, a coil driver, and a comparator whose edges latch a timer.
import ./timer { ticks_per_ms }

// After the coil stops or the multiplexer switches, the amplifier goes on ringing with what it
// last heard, and has recovered after this long.
pub const recovery_ticks = 8 * ticks_per_ms

// The capture queue holds this many edges.
pub const queue_depth = 32

pub type Capture =
  | rising(u16)  // the timer's count at an upward zero crossing
  | falling(u16)
  | empty
  | overrun  // an edge was lost since the queue was last cleared

// The comparator never stops. It captures the coil's own drive too, and nothing but
// `clear_captures` discards what it has queued.
pub port Board {
  // Connects a gauge. The coil has to be stopped.
  select(channel: Size)

  drive_coil(millihertz: Int)
  stop_coil()

  // Waits for at least this long, and at most a millisecond more.
  pause(ticks: Size)

  // The count of a timer that runs freely and wraps.
  timer() -> u16

  clear_captures()

  // Removes the oldest edge from the queue.
  next_capture() -> Capture

  // Converts the voltage across the selected gauge's thermistor.
  thermistor() -> u16
}
