// Separates a barcode scanner's bursts from human typing on one keyboard stream.
//
// Give a Filter each keystroke with `feed`, and call `advance` when its `deadline` comes. Both
// return the events that are ready. The filter reads no clock and allocates nothing after `new`.
//
// A burst is a run of presses that each come less than `max_gap` after the one before. Enter or
// Tab ends it. The filter holds a burst for as long as it could still be a tag, and passes on all
// else. One in which a held key repeats can't be. A scan also takes one more Enter, if that's the
// next press and comes within `max_gap`.
//
// With `allow_typing`, a burst that can't be a tag is judged again without a person's presses. The
// filter then holds it from the first stroke that could still start a scan. A person's presses may
// also come before the extra Enter.
//
// `set_format` changes which tags it looks for, at any point in the stream.
//
// This file has the public calls, and steps.stet does their work.

pub module

// No bytes or times can crash the filter. This also covers the modules that it imports.
//
// A caller with the same line proves it again, and can't if a `proved require` in those modules
// calls an ordinary function, even through a spec. Adding or subtracting Durations counts as one.
// Put such a fact in a type or in a `claim if`.
must not panic

part steps, proofs/wedge

import ./bursts {
  burst_with, contains_repeat, ends_burst, ends_only_once, ends_with_repeat, goes_on, has_ended,
  has_repeat, is_ending, last_press_in,
}
import ./events {
  comes_out_in_order, keeps_shifts_true, scan_end_in, swallows_all_scanners_releases,
  swallows_only_scanners_releases, types_every_press, types_with_true_shifts,
}
import ./guesses {
  a_scan_starts_with_a_fit, a_start_is_recent, an_ended_start_is_a_scan, could_start_scan_until,
}
import ./keys
import ./layouts
import ./queue { Queue }
import ./reading {
  Reading, an_ending_completes, fits_none, only_an_ending_types_one, read_on_first_fit,
}
import ./scans { could_be_scan, is_fast, is_one_scan, is_whole_scan, max_scan_size }
import ./settings
import ./tags
import ./taps { PassedOn, an_ending_adds_no_tap, is_tap }
import ./typing {
  could_be_typed_over, is_typed_over_scan, it_could_before, may_start_at, has_no_tap,
  is_free_of_taps, send_ended_burst, skip_typing, the_last_press_is_kept,
}

pub type Stroke = keys.Stroke
pub type Layout = layouts.Layout
pub type Format = tags.Format
pub type Event = events.Event
pub type Scan = events.Scan

// settings.stet lists the settings and their defaults.
pub type Settings = settings.Settings
pub type Delay = settings.Delay
pub type Layouts = settings.Layouts

// Why strokes are held, if any are. Either the whole burst is a tag so far, or some of its taps
// could be one until a deadline.
type Reason = nothing_held | burst(Reading) | taps_until(Duration)

pub type Filter {
  pub readonly settings: Settings,
  // This is none before the first press, and once a stroke has ended the burst.
  last_press: Duration?,
  // When the latest scan ended, until the burst after it has ended too.
  scan_end: Duration?,
  reason: Reason,
  queue: Queue,
  passed: PassedOn,
  // All of the latest burst, including any strokes that have been passed on.
  internal readonly burst: ProofOnly<List<Stroke>>,
  // The time of the latest stroke.
  fed_at: ProofOnly<Duration>,
}
  // No key is left stuck down.
  claim swallows_only_scanners_releases(@queue.sent())

  // A scan's releases are kept back.
  claim swallows_all_scanners_releases(@queue.sent())

  // The filter never changes which character a typed key makes, by hiding a Shift or adding one.
  // With typing, the one exception is the scanner's own Shift.
  claim keeps_shifts_true(@queue.sent())
  claim if not @settings.allow_typing { types_with_true_shifts(@queue.sent()) }

  claim @last_press == if has_ended(@burst) { none } else { last_press_in(@burst) }
  claim ends_only_once(@burst)
  claim @open_scan_end() == if @last_press is none { @scan_end } else { none }

  claim @passed.max_gap == @settings.max_gap
  claim (@reason is :nothing_held) == @held().is_empty()
  claim if @last_press is none { @held().is_empty() } else { @burst == @passed.strokes + @held() }
  claim if @held().first() is some(first) {
    first.is_press() and @last_press == last_press_in(@held())
  }

  // The latest stroke came in time for its burst, and for all that's held.
  claim if @last_press is some(last) { 0s <= @fed_at - last < @settings.max_gap }
  claim every stroke in @held() { @fed_at - stroke.at < @settings.max_hold }

  // A burst that's all held is fast, whichever the reason.
  claim if not @held().is_empty() and @held() == @burst { is_fast(@held(), @settings) }

  // What's held is a whole burst, is fast, has no repeat, and is the start of a tag.
  claim if @reason is :burst(reading) {
    @held() == @burst
      and is_fast(@held(), @settings)
      and not has_repeat(@held())
      and reading.choice < @settings.layouts.size
      and reading.has_read(@held(), @settings.format, @settings.layouts[reading.choice])
      and not reading.progress.is_complete
      and fits_none(@held(), @settings.format, @settings.layouts[..reading.choice])
  }

  // Or else it could start a scan without a person's presses, until just the deadline.
  claim if @reason is :taps_until(deadline) {
    not @holds_whole_burst()
      and may_start_at(@burst, @held_from(), @settings)
      and could_start_scan_until(@held(), deadline, @settings)
  }

pub fn Filter.new(take settings: Settings = Settings {}) -> Filter {
  claim result.held().is_empty()
    and result.queue.sent().size == 0
    and result.burst.size == 0
    and result.settings == old settings

  passed = PassedOn.new(settings.max_gap)
  Filter {
    settings,
    last_press: none,
    scan_end: none,
    reason: :nothing_held,
    queue: Queue.new(),
    passed,
    burst: proof_only([]),
    fed_at: proof_only(0s),
  }
}

// Takes the next stroke, after advancing the clock to its time.
pub fn Filter.feed(edit self, stroke: Stroke) -> edit [Event] {
  @on_stroke(stroke)
  @queue.events()
}

// Passes on the held strokes whose deadline has come.
pub fn Filter.advance(edit self, now: Duration) -> edit [Event] {
  @on_clock(now)
  @queue.events()
}

// Passes on the held strokes at once, as when the stream ends.
pub fn Filter.flush(edit self) -> edit [Event] {
  @on_flush()
  @queue.events()
}

// Looks for tags of this format from now on, and passes on the held strokes that can't be part of
// one. The burst that's under way goes on, and the last scan still takes its extra Enter.
pub fn Filter.set_format(edit self, take format: Format) -> edit [Event] {
  @on_format(format)
  @queue.events()
}

// Returns when to call `advance` if no stroke comes first, or none if nothing is held.
pub fn Filter.deadline(self) -> Duration? {
  claim (result is none) == @held().is_empty()
  claim if result is some(deadline) {
    every stroke in @held() { deadline - stroke.at <= @settings.max_hold }
  }

  // It's the moment at which the burst gets too slow to be a scan, and no earlier.
  claim if result is some(deadline) {
    if @holds_whole_burst() {
      last_press_in(@held()) is some(last)
        and deadline == min(@held()[0].at + @settings.max_hold, last + @settings.max_gap)
    } else {
      @settings.allow_typing and could_start_scan_until(@held(), deadline, @settings)
    }
  }

  first = try @held().first()
  match @reason {
    :nothing_held => none
    :burst(_) => min(first.at + @settings.max_hold, (try @last_press) + @settings.max_gap)
    :taps_until(deadline) => deadline
  }
}

// Returns the strokes that have no event yet, oldest first.
pub fn Filter.held(self) -> [Stroke] { @queue.held() }
