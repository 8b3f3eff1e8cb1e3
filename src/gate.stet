// Takes the edges of one gate from the board's queue, and pairs them into pulses.
import ./board { Board }
import ./note { GateTime, Pulse, Rejection, gate_ticks }
import ./timer { Stopwatch, ticks_per_ms }

// Short enough that the queue can't fill at the highest pitch, nor the timer wrap between counts.
const poll_ticks = ticks_per_ms / 2

// When things really happened, in ticks that never wrap. The reader can't see this.
spec data Timeline {
  counts: List<Int>,  // when each call of `Board.timer` read its count
  edges: List<Int>,   // when each capture's edge crossed zero. An empty capture's is unused
}

spec fn Timeline.count_time(self, index: Int) -> Int { @counts.get(index) else 0 }

// In ticks since the gate opened.
spec fn Timeline.edge_time(self, index: Int) -> Int { (@edges.get(index) else 0) - @count_time(0) }

// What's assumed of the board. A count or a stamp is the low 16 bits of its time. Less than a wrap
// passes between two counts, and between an edge and the count that follows its capture.
spec fn Timeline.is_true(self) -> Bool {
  counts = Board.timer.calls
  captures = Board.next_capture.calls
  (every i in 0..counts.size {
    counts[i].result is some(count)
      and @count_time(i) % 65_536 == count
      and @count_time(i) >= 0
      and (i == 0 or 0 <= @count_time(i) - @count_time(i - 1) < 65_536)
  })
    and every i in 0..captures.size {
      if captures[i].result is some(:rising(stamp) | :falling(stamp)) {
        time = @edges.get(i) else 0
        time >= 0 and time % 65_536 == stamp and 0 <= @count_time(i + 1) - time < 65_536
      }
    }
}

// The time of the latest edge among these captures, if it was a rising one.
spec fn Timeline.open_rise(self, captures: [CallOf<Board.next_capture>]) -> Int? {
  last = captures.size - 1
  if last < 0 { return none }
  match captures[last].result {
    some(:rising(_)) => @edge_time(last)
    some(:falling(_)) => none
    else => @open_rise(captures[..last])
  }
}

// The times of each rising edge and the falling one right after it, in the gate's 100 ms.
spec fn Timeline.pulses(self, captures: [CallOf<Board.next_capture>]) -> [(Int, Int)] {
  last = captures.size - 1
  if last < 0 { return [] }
  earlier = @pulses(captures[..last])
  if captures[last].result is some(:falling(_))
      and @edge_time(last) <= 400_000
      and @open_rise(captures[..last]) is some(rise) {
    earlier + [(rise, @edge_time(last))]
  } else {
    earlier
  }
}

spec fn Timeline.is_gate_over(self) -> Bool {
  captures = Board.next_capture.calls.size
  if last Board.next_capture returned :empty {
    @count_time(captures) - @count_time(0) > 400_000
  } else {
    @edge_time(captures - 1) > 400_000
  }
}

spec fn times(pulses: [Pulse]) -> [(Int, Int)] {
  pulses.map(pulse => (Int(pulse.rise), Int(pulse.fall)))
}

// Collects the pulses of one gate that opens now.
pub fn capture_gate() -> List<Pulse> {
  // Each edge gets its true time, however often the timer wraps. No pulse is left out or made up.
  claim if succeeds {
    every real: Timeline {
      if real.is_true() { times(result) == real.pulses(Board.next_capture.calls) }
    }
  }

  // A gate that lost an edge gives no pulses at all, and no other gate fails.
  claim fails == (Board.next_capture returned :overrun)

  // It stops only after the 100 ms, at an empty queue or at an edge that came too late.
  claim if succeeds {
    every real: Timeline {
      if real.is_true() { real.is_gate_over() }
    }
  }

  // The rest is the reader's part in what `is_true` assumes. The queue is cleared after the first
  // count, and then each capture is followed by a count.
  claim before Board.clear_captures { Board.timer called and Board.next_capture never called }
  claim before Board.next_capture { Board.clear_captures called }
  claim before Board.next_capture { Board.timer.calls.size == Board.next_capture.calls.size + 1 }
  claim before Board.timer { Board.timer.calls.size == Board.next_capture.calls.size }

  // It waits only at an empty queue, and for at most 1 ms before it looks again. Even if the pause
  // runs 1 ms late, that's an eighth of a wrap, and 24 edges at the highest pitch.
  claim before Board.pause(ticks) {
    ticks <= 4000
      and last Board.next_capture returned :empty
      and after Board.pause returned _ { Board.next_capture called }
  }

  // The watch starts before the queue is cleared, so that every edge in the queue is later.
  var watch = Stopwatch.start(Board.timer())
  Board.clear_captures()

  var pulses = List<Pulse>(), rise: GateTime? = none
  loop {
    // The watch shows the true time of the latest count, and the captures so far have been paired.
    invariant Board.timer.calls.size == Board.next_capture.calls.size + 1
    invariant not Board.next_capture returned :overrun
    invariant Board.timer.calls[Board.next_capture.calls.size].result == some(watch.count)
    invariant every real: Timeline {
      if real.is_true() {
        watch.elapsed == real.count_time(Board.next_capture.calls.size) - real.count_time(0)
          and rise.map(time => Int(time)) == real.open_rise(Board.next_capture.calls)
          and times(pulses) == real.pulses(Board.next_capture.calls)
      }
    }

    capture = Board.next_capture()

    // The timer is read second. An edge that came after its count would look almost a wrap old.
    watch.advance(Board.timer())
    match capture {
      :rising(stamp) => {
        time = watch.time_of(stamp)
        if time > gate_ticks { return pulses }
        rise = time
      }
      :falling(stamp) => {
        time = watch.time_of(stamp)
        if time > gate_ticks { return pulses }
        if rise.take() is some(start) { pulses.push(Pulse { rise: start, fall: time }) }
      }
      :empty => if watch.elapsed > gate_ticks { return pulses } else { Board.pause(poll_ticks) }
      :overrun => fail Rejection.overrun
    }
  }
}
