// The driver. It plucks one gauge through the board, and times its ringing.
import ./board { Board, recovery_ticks }
import ./gate { capture_gate }
import ./note { Note, Rejection, Scrutiny }
import ./sweep { Band, Pitch, Sweep }
import ./timer { ticks_per_ms }

// How long the coil plays each tone of a sweep.
const tone_ticks = ticks_per_ms

// The most gates that are timed after one pluck.
const max_gates = 5

// The most full sweeps in one reading. For the poorest signal that has to be read, each one after
// the second makes a dead gauge about 30 times rarer.
const max_searches = 5

// A note that's less even than this may be all that's left of two plucks that canceled.
const clear_quality = 80

pub type Outcome = heard(Note) | rejected(Rejection)

fn Outcome.is_quiet(self) -> Bool { self is :rejected(:silent | :faded | :hum) }

// Whether a later reason says more about the wire than an earlier one. Quiet says least, and then
// sagging. Of the rest, the later one stands, except that uneven periods say more than an
// overtone's pattern, since hum can give one to a weak note that another pluck would mend.
table says_more(later: Rejection, earlier: Rejection) -> Bool {
  :silent or :faded or :hum | _                         => false
  _                         | :silent or :faded or :hum => true
  :sagging(_)               | _                         => false
  :overtone                 | :unsteady                 => false
  _                         | _                         => true
}

// The better of this outcome and a later one.
fn Outcome.or_better(self, later: Outcome) -> Outcome {
  is_better = match (self, later) {
    (:heard(kept), :heard(heard)) => heard.quality > kept.quality
    (:heard(_), :rejected(_)) => false
    (:rejected(_), :heard(_)) => true
    (:rejected(kept), :rejected(reason)) => says_more(reason, kept)
  }

  if is_better { later } else { self }
}

spec fn are_tones_held() -> Bool {
  after Board.drive_coil returned _ {
    any Board.pause(ticks) returned _ { ticks >= 4000 }
  }
}

fn pluck(tones: [Int]) {
  claim Board.drive_coil.calls.map(call => call.args.millihertz) == tones

  // Each tone is held for a millisecond.
  claim before Board.drive_coil { are_tones_held() }
  claim before Board.stop_coil { are_tones_held() }

  for tone in tones {
    Board.drive_coil(tone)
    Board.pause(tone_ticks)
  }

  Board.stop_coil()
  Board.pause(recovery_ticks)
}

fn time_gate(band: Band, scrutiny: Scrutiny) -> Outcome {
  :heard(note.measure(capture_gate(), band, scrutiny) catch reason { return :rejected(reason) })
}

// Overtones fade sooner than the fundamental, so waiting can cure what they cause.
table may_clear_up(reason: Rejection) -> Bool {
  :unsteady or :overtone or :overrun                                => true
  :silent or :faded or :sagging(_) or :hum or :too_low or :too_high => false
}

fn listen(band: Band, scrutiny: Scrutiny) -> Outcome {
  var outcome = time_gate(band, scrutiny)
  for _ in 1..max_gates {
    if not (outcome is :rejected(reason) and may_clear_up(reason)) { break }
    next = time_gate(band, scrutiny)
    if next.is_quiet() { break }  // The earlier reason says more about what's wrong.
    outcome = next
  }

  outcome
}

fn try_sweep(plan: Sweep, scrutiny: Scrutiny) -> Outcome {
  // It listens for the whole band that it plucked.
  claim before note.measure(_, band) { band == plan.band }

  pluck(plan.tones())
  listen(plan.band, scrutiny)
}

// No reading is out by 1%, and no two modes of a wire are that close.
fn is_same_note(again: Pitch, first: Note) -> Bool {
  (again - first.pitch).abs() * 100 <= first.pitch
}

// Whether a pitch is within 1% of a note's.
spec fn is_near(pitch: Pitch, found: Note) -> Bool {
  99 * found.pitch <= 100 * pitch <= 101 * found.pitch
}

spec fn was_captured(heard: Note) -> Bool {
  any capture_gate returned pulses { heard.is_heard_in(pulses) }
}

spec fn was_found_by_full_sweep(heard: Note) -> Bool {
  any try_sweep(plan) returned :heard(found) { plan.kind == :full and is_near(heard.pitch, found) }
}

spec fn are_finds_checked() -> Bool {
  after try_sweep(plan) returned :heard(found) {
    plan.kind == :narrow or any pluck(tones) returned _ { sweep.probes_below(tones, found.pitch) }
  }
}

// Whether the latest sweep found one note, and its check heard another, even one that sagged.
spec fn has_heard_two_notes() -> Bool {
  last try_sweep returned :heard(found)
    and last listen returned checked
    and checked is :heard(Note { pitch: again, .. }) | :rejected(:sagging(again))
    and not is_near(again, found)
}

// Whether, if the latest gate gave a note, this outcome is a note that's at least as even.
spec fn keeps_last_gate(outcome: Outcome) -> Bool {
  if (last capture_gate returned _) and last note.measure returned heard {
    outcome is :heard(kept) and kept.quality >= heard.quality
  }
}

// A full sweep, and then a check of what it found. An overtone can hide its fundamental, as when
// the sweep has canceled what was left of an earlier pluck. So the check plucks only where a
// fundamental would be, and listens again.
fn search(range: Band, scrutiny: Scrutiny) -> Outcome {
  claim before note.measure(_, band) { band == range }

  // These are one search's share of what `Channel.read` claims.
  claim after capture_gate returned pulses { note.measure(pulses) called }
  claim are_finds_checked() and capture_gate called
  claim has_heard_two_notes() or keeps_last_gate(result)
  claim if result is :heard(heard) { was_captured(heard) and was_found_by_full_sweep(heard) }

  // A check that fails overrules the sweep, unless it hears only a fading note, quiet or hum.
  claim if last listen returned :rejected(reason)
      and reason is not :silent | :faded | :sagging(_) | :hum {
    result == :rejected(reason)
  }

  // So does one that hears another note.
  claim if has_heard_two_notes() { result == :rejected(:overtone) }

  // A check can't bring back a note that the sweep refused.
  claim if last try_sweep returned :rejected(reason) { result == :rejected(reason) }

  // A note that was timed well isn't lost because it sags by the time of its check.
  claim if last try_sweep returned found and last listen returned :rejected(:sagging(_)) {
    has_heard_two_notes() or result == found
  }

  // Checking a note never makes it worse: no gate of the search was more even than its answer.
  claim if result is :heard(kept) {
    every note.measure returned heard { heard.quality <= kept.quality }
  }

  found = try_sweep(sweep.full(range), scrutiny)
  :heard(heard) = found else return found
  pluck(sweep.undertones(range, heard.pitch))
  checked = listen(range, scrutiny)

  // If the wire has gone quiet by now, the check woke nothing.
  if checked.is_quiet() { return found }
  again = match checked {
    :heard(Note { pitch, .. }) | :rejected(:sagging(pitch)) => pitch
    :rejected(_) => return checked
  }

  // Of two different notes, either may be the overtone, since the check's tones can also cancel a
  // weak fundamental.
  if not is_same_note(again, heard) { return :rejected(:overtone) }
  found.or_better(checked)
}

// A narrow sweep may have left the wire ringing, and a pluck in the opposite phase then stops it or
// leaves it faint. It can't be stopped twice in a row, but it can be weakened again and again, so
// that hum and overtones make it uneven. Nothing else gets a third search, since each one can make
// a slack wire's overtone louder, and so hide its fundamental. That's also why they all get close
// scrutiny.
fn search_while_ringing(range: Band) -> Outcome {
  // `Channel.read` claims these of the whole reading.
  claim are_finds_checked() and capture_gate called
  claim has_heard_two_notes() or keeps_last_gate(result)

  var best = search(range, :close)
  if best is :heard(heard) and heard.quality >= clear_quality { return best }
  best = best.or_better(search(range, :close))
  for done in 2..max_searches {
    // What `Channel.read` claims of its outcome is true of the best one so far.
    invariant search.calls.size == done and any search returned found { found == best }
    invariant after capture_gate returned pulses { note.measure(pulses) called }
    invariant if best is :heard(heard) { was_captured(heard) and was_found_by_full_sweep(heard) }

    // No search's find has gone unchecked.
    invariant are_finds_checked() and capture_gate called

    // The latest search's note hasn't been lost.
    invariant has_heard_two_notes() or keeps_last_gate(best)

    if best is not :rejected(:unsteady) { break }
    best = best.or_better(search(range, :close))
  }

  best
}

// What the reader remembers of a gauge from one round to the next.
pub type Channel {
  pub readonly number: Size,
  pub readonly range: Band,
  pub readonly last_pitch: Pitch?,
} where last_pitch is not some(pitch) or range.has(pitch)

pub fn Channel.new(number: Size, range: Band) -> Channel {
  Channel { number, range, last_pitch: none }
}

// Which kinds of sweep one reading took.
pub table Sweeps   | description: Str {
  narrow_only      | "narrow"
  full_only        | "full"
  narrow_then_full | "narrow+full"
}

// A gauge is dead if its outcome is a rejection.
pub data Reading { sweeps: Sweeps, outcome: Outcome }

fn find_note(range: Band, last_pitch: Pitch?) -> Reading {
  pitch = last_pitch else return Reading { sweeps: :full_only, outcome: search(range, :usual) }

  // A narrow sweep wakes a slack wire's fundamental less, and noise can hide much of that. So it
  // gets the closest scrutiny.
  outcome = try_sweep(sweep.narrow(range, pitch), :closest)
  if outcome is :heard(_) { return Reading { sweeps: :narrow_only, outcome } }
  Reading { sweeps: :narrow_then_full, outcome: search_while_ringing(range) }
}

// Whether nothing in the capture queue can be from the coil or from another gauge: the coil was
// stopped after its last tone, the amplifier was given time to recover after that and after the
// last switch, and then the queue was cleared.
spec fn has_only_fresh_edges() -> Bool {
  (after Board.drive_coil(_) returned _ { Board.stop_coil called })
    and (after Board.stop_coil returned _ { has_recovered() })
    and (after Board.select(_) returned _ { has_recovered() })
    and (after Board.pause(ticks) returned _ {
      not outlasts_echo(ticks) or Board.clear_captures called
    })
}

spec fn has_recovered() -> Bool {
  any Board.pause(ticks) returned _ { outlasts_echo(ticks) }
}

// It's 8 ms at 4 MHz, and is written out so that a slip in `recovery_ticks` can't change it.
// simulation/rig.tests shows that the loudest echo is over by then.
spec fn outlasts_echo(ticks: Int) -> Bool { ticks >= 32_000 }

pub fn Channel.read(edit self) -> Reading {
  // Edges are read only from this gauge, and only once it's ringing freely.
  claim before Board.select(number) { number == old @number }
  claim Board.select.calls.size == 1
  claim before Board.next_capture { Board.select called and has_only_fresh_edges() }

  // Only this gauge is plucked, and the coil is off again before the next one is selected.
  claim before Board.select { Board.drive_coil never called }
  claim before Board.drive_coil { Board.select called }
  claim after Board.drive_coil returned _ { Board.stop_coil called }

  // The next round reads the same gauge.
  claim @number == old @number and @range == old @range

  // A pitch comes from the pulses of one of this reading's gates, and never from memory.
  claim if result.outcome is :heard(heard) { was_captured(heard) }

  // A gauge is dead only after a sweep of its whole range, which the coil really played.
  claim if result.outcome is :rejected(_) {
    (any try_sweep(plan) returned _ { plan.kind == :full and plan.band == old @range })
      and any pluck(tones) returned _ { sweep.covers(tones, old @range, 120) }
  }

  // Every pluck is listened to and every gate is measured. If the last one gave a note, there's
  // a reading that's at least as even, unless that isn't the note that the sweep found.
  claim after pluck returned _ { capture_gate called }
  claim after capture_gate returned pulses { note.measure(pulses) called }
  claim has_heard_two_notes() or keeps_last_gate(result.outcome)

  // A pitch that a full sweep finds is checked by plucking where its fundamental would be.
  claim are_finds_checked()

  // The pitch that's reported after a full sweep is within 1% of one of those, and is never a note
  // that turned up only during a check.
  claim if result.sweeps != :narrow_only and result.outcome is :heard(heard) {
    was_found_by_full_sweep(heard)
  }

  // Every gate gets closer scrutiny if the reading began with a narrow sweep, and otherwise none.
  claim before note.measure(_, _, scrutiny) { (scrutiny == :usual) == (old @last_pitch is none) }

  // A check's verdict stands, unless another search does better.
  claim result.sweeps == :narrow_only or any search returned found { found == result.outcome }

  // A sweep of a ringing wire may be partly canceled. So after a narrow sweep, it takes more than
  // one search to call a gauge dead or to settle for a poor note, and the best note is kept.
  claim if result.sweeps == :narrow_then_full and search.calls.size < 2 {
    result.outcome is :heard(kept) and kept.quality >= 80
  }

  claim if result.sweeps == :narrow_then_full and result.outcome == :rejected(:unsteady) {
    search.calls.size >= 5
  }

  claim every search returned found {
    if found is :heard(heard) {
      result.outcome is :heard(kept) and kept.quality >= heard.quality
    }
  }

  // If there's a last good pitch, the first sweep is a narrow one around it. No other is narrow.
  claim before try_sweep(plan) {
    if old @last_pitch is some(pitch) and try_sweep never called {
      plan == sweep.narrow(old @range, pitch)
    } else {
      plan.kind == :full
    }
  }

  // The reading says which sweeps were really played.
  claim (result.sweeps == :full_only) == (old @last_pitch is none)
  claim (result.sweeps == :narrow_only) == every try_sweep(plan) returned _ { plan.kind == :narrow }

  // The next narrow sweep goes around the last good pitch.
  claim @last_pitch
    == if result.outcome is :heard(heard) { some(heard.pitch) } else { old @last_pitch }

  Board.select(@number)
  reading = find_note(@range, @last_pitch)
  if reading.outcome is :heard(heard) { @last_pitch = heard.pitch }
  reading
}
