// Extends the board's 16-bit timer into a count of ticks that doesn't wrap.

pub const ticks_per_second = 4_000_000
pub const ticks_per_ms = ticks_per_second / 1000

// The timer wraps after this many ticks, which is 16.384 ms and less than one cycle of mains hum.
pub const wrap_ticks = 1 << 16

// Counts the ticks since it was started. It has to be given the timer's count at least once in
// each wrap, since a whole wrap looks the same as no time at all.
pub type Stopwatch { pub readonly count: u16, pub readonly elapsed: Int }

pub fn Stopwatch.start(count: u16) -> Stopwatch { Stopwatch { count, elapsed: 0 } }

// Whether the timer, if it shows `earlier`, shows `later` after this many ticks and within a wrap.
pub spec fn is_gap(earlier: u16, ticks: Int, later: u16) -> Bool {
  0 <= ticks < wrap_ticks and (earlier + ticks) % wrap_ticks == later
}

pub fn Stopwatch.advance(edit self, count: u16) {
  claim @count == count
  claim every ticks: Int {
    if is_gap(old @count, ticks, count) { @elapsed == old @elapsed + ticks }
  }

  @elapsed += count -% @count
  @count = count
}

// Returns the time of a timestamp that was latched less than one wrap before the latest count.
pub fn Stopwatch.time_of(self, stamp: u16) -> Int {
  claim every age: Int {
    if is_gap(stamp, age, @count) { result == @elapsed - age }
  }

  @elapsed - (@count -% stamp)
}
