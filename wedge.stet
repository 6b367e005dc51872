// Separates a barcode scanner's bursts from human typing on one keyboard stream.
//
// Give a Filter each keystroke with `feed`, and call `advance` when its `deadline` comes. Both
// return the events that are ready. The filter reads no clock and allocates nothing after `new`.
//
// A burst is a run of presses that each come less than `max_gap` after the one before. Enter or
// Tab ends it. The filter holds a burst for as long as it could still be a tag, and passes on all
// else. A scan also takes one more Enter, if that's the next press and comes within `max_gap`.
//
// With `allow_typing`, a burst that can't be a tag is judged again without a person's presses. The
// filter then holds it from the first stroke that could still start a scan. A person's presses may
// also come before the extra Enter.

pub module

// No bytes or times can crash the filter. This also covers the modules that it imports.
must not panic

import ./bursts { burst_with, has_ended, is_ending, last_press_in }
import ./events {
  has_true_shifts, scan_end_in, swallows_all_scanners_releases, swallows_only_scanners_releases,
  types_with_true_shifts,
}
import ./guesses { deadline_of_taps, read_taps }
import ./keys
import ./layouts
import ./queue { Queue }
import ./reading { Reading, fits, fits_none, text_of }
import ./tags
import ./taps { PassedOn, ends_burst }

pub type Stroke = keys.Stroke
pub type Layout = layouts.Layout
pub type Format = tags.Format
pub type Event = events.Event
pub type Scan = events.Scan

pub type Delay = Duration where it > 0s
pub type Layouts = List<Layout> where it.size > 0

pub data Settings {
  format: Format = Format {},
  // The layouts that the scanner may be set to, in the order to try them.
  layouts: Layouts = Layout.all,
  // A pause this long between two presses ends a burst.
  max_gap: Delay = 30ms,
  // No stroke is held longer than this, so a scan has to take less.
  max_hold: Delay = 500ms,
  // Whether a scan is read even if a person presses keys during it, or just before it.
  allow_typing: Bool = true,
}

// Why strokes are held. Either the whole burst is a tag so far, or some of its taps could be one
// until a deadline.
type Reason = burst(Reading) | taps(Duration)

pub type Filter {
  pub readonly settings: Settings,
  // This is none before the first press, and once a stroke has ended the burst.
  last_press: Duration?,
  // When the latest scan ended, until the burst after it has ended too.
  scan_end: Duration?,
  reason: Reason,
  queue: Queue,
  passed: PassedOn,
  // All of the latest burst, including any strokes that have been passed on.
  internal readonly burst: ProofOnly<List<Stroke>>,
}
  // No key is left stuck down.
  claim swallows_only_scanners_releases(@queue.sent())

  // A scan's releases are kept back.
  claim swallows_all_scanners_releases(@queue.sent())

  // The filter never changes which character a typed key makes, by hiding a Shift or adding one.
  claim types_with_true_shifts(@queue.sent()) and has_true_shifts(@queue.sent())

  claim @last_press == if has_ended(@burst) { none } else { last_press_in(@burst) }
  claim @scan_end == @open_scan_end()

  // What's held is a whole burst, is fast, and is the start of a tag.
  claim if not @held().is_empty() and @reason is :burst(reading) {
    @held() == @burst
      and is_fast(@held(), @settings)
      and @last_press == last_press_in(@held())
      and reading.choice < @settings.layouts.size
      and reading.has_read(@held(), @settings.format, @settings.layouts[reading.choice])
      and not reading.progress.is_complete
      and fits_none(@held(), @settings.format, @settings.layouts[..reading.choice])
  }

pub fn Filter.new(take settings: Settings = Settings {}) -> Filter {
  claim result.held().is_empty()
    and result.queue.sent().size == 0
    and result.burst.size == 0
    and result.settings == old settings

  passed = PassedOn.new(settings.max_gap)
  Filter {
    settings,
    last_press: none,
    scan_end: none,
    reason: :burst(Reading.new()),
    queue: Queue.new(),
    passed,
    burst: proof_only([]),
  }
}

// Takes the next stroke, after advancing the clock to its time.
pub fn Filter.feed(edit self, stroke: Stroke) -> edit [Event] {
  @on_stroke(stroke)
  @queue.events()
}

// Passes on the held strokes whose deadline has come.
pub fn Filter.advance(edit self, now: Duration) -> edit [Event] {
  @on_clock(now)
  @queue.events()
}

// Passes on the held strokes at once, as when the stream ends.
pub fn Filter.flush(edit self) -> edit [Event] {
  @on_flush()
  @queue.events()
}

// Returns when to call `advance` if no stroke comes first, or none if nothing is held.
pub fn Filter.deadline(self) -> Duration? {
  claim (result is none) == @held().is_empty()
  claim if result is some(deadline) {
    every stroke in @held() { deadline - stroke.at <= @settings.max_hold }
  }

  // It's the moment at which the burst gets too slow to be a scan, and no earlier.
  claim if result is some(deadline) and @reason is :burst(_) {
    last_press_in(@held()) is some(last)
      and deadline == min(@held()[0].at + @settings.max_hold, last + @settings.max_gap)
  }

  first = try @held().first()
  match @reason {
    :burst(_) => min(first.at + @settings.max_hold, (try @last_press) + @settings.max_gap)
    :taps(deadline) => deadline
  }
}

// Returns the strokes that have no event yet, oldest first.
pub fn Filter.held(self) -> [Stroke] { @queue.held() }

// A function that lends its buffer can't have claims, so these three do the work and have them.

fn Filter.on_stroke(edit self, stroke: Stroke) {
  spec strokes = old @held() + [stroke]

  // No stroke is lost, doubled or moved.
  claim comes_out_in_order(strokes, @queue.events(), @held())

  // A press is kept from the application only by a scan, and a scan takes all of its presses, apart
  // from a Shift that's still down at its end. It also takes an Enter that comes straight after it.
  claim if (old self).is_scans_extra_enter(stroke) {
    @queue.events() == [:swallowed(stroke)] and @held().is_empty()
  } else {
    types_every_press(@queue.events()) or (is_one_scan(@queue.events()) and @held().is_empty())
  }

  // A scan is fast, and its strokes type a valid tag with the number that it reports.
  claim if @queue.events().last() is some(:scan(scan)) {
    is_fast(strokes, @settings)
      and @settings.layouts.has(scan.layout)
      and @settings.format.is_tag(text_of(strokes, scan.layout), scan.number)
  }

  // A scan is a whole burst, and never the tail of a longer one.
  claim @burst == burst_with(old @burst, stroke, @settings.max_gap)
  claim if @queue.events().last() is some(:scan(_)) { strokes == @burst }

  // A scan reports the first layout on which it's a tag.
  claim if @queue.events().last() is some(:scan(scan)) {
    first_fit(strokes, @settings) == scan.layout
  }

  // A burst that has been held so far stays held for as long as it could be a tag, and is a scan
  // as soon as it is one.
  claim if (@burst == [stroke] or @burst == strokes) and could_be_scan(@burst, @settings) {
    if is_ending(stroke) { is_one_scan(@queue.events()) } else { @held() == @burst }
  }

  // Nothing else is held.
  claim @held().is_empty() or (could_be_scan(@held(), @settings) and not is_ending(stroke))

  // An Enter or a Tab that isn't part of a scan is passed on at once.
  claim if is_ending(stroke) and not (old self).is_scans_extra_enter(stroke) {
    @queue.events().last() is some(last)
      and (last == :typed(stroke) or (last is :scan(scan) and scan.enter == stroke))
  }

  claim @holds_nothing_overdue(stroke.at)
  claim @queue.sent() == old @queue.sent() + @queue.events()
  claim @settings == old @settings
  claim never allocates
  claim terminates

  @queue.forget_events()
  is_in_burst = @is_in_burst(stroke.at)
  if not is_in_burst {
    @pass_on_all()
  } else if @is_due(stroke.at) or @queue.is_full() {
    @pass_on_oldest(stroke.at)
  }

  @burst = proof_only(burst_with(@burst, stroke, @settings.max_gap))
  starts_burst = stroke.is_press() and not is_in_burst
  if starts_burst {
    @reason = :burst(Reading.new())
    @passed.start_burst()
  }

  if not is_in_burst and @last_press.take() is not none { @scan_end = none }
  is_enter_after_scan = stroke.byte == keys.enter and @is_just_after_scan(stroke.at)
  if ends_burst(stroke) {
    @last_press = none
    @scan_end = none
  } else if stroke.is_press() {
    @last_press = stroke.at
  }

  // Once some of a burst has been passed on, it can't be a scan as a whole.
  could_be_tag = starts_burst or not @queue.held().is_empty()
  @queue.hold(stroke)
  if could_be_tag
      and @reason is :burst(reading)
      and reading.extended(@queue.held(), @settings.format, @settings.layouts) is some(next) {
    @reason = :burst(next)
    if next.progress.is_complete {
      @queue.swallow(next.progress.number, @settings.layouts[next.choice], :burst)
      @scan_end = stroke.at
    }

    return
  }

  // A stroke that's on its own has been judged already, which saves ordinary typing a second look.
  from = if is_in_burst { 0 } else { 1 }
  (count, deadline) = skip_typing(edit @passed, @queue.held(), from, stroke.at, @settings)
  if deadline is some(until) {
    @queue.pass_on(count)
    @reason = :taps(until)
    if ends_burst(stroke) and read_taps(@queue.held(), @settings) is some(tag) {
      @queue.swallow(tag.progress.number, @settings.layouts[tag.choice], :taps(@settings.max_gap))
      @scan_end = stroke.at
    }
  } else if is_enter_after_scan
      and (starts_burst or (@settings.allow_typing and not @passed.has_tap())) {
    @queue.pass_on(count - 1)
    @queue.add_to_last_scan()
  } else {
    @queue.pass_on(count)
  }
}

fn Filter.on_clock(edit self, now: Duration) {
  claim comes_out_in_order(old @held(), @queue.events(), @held())
  claim types_every_press(@queue.events())
  claim @queue.sent() == old @queue.sent() + @queue.events()
  claim @burst == old @burst and @settings == old @settings
  claim @holds_nothing_overdue(now)

  // The clock releases everything at the deadline, and nothing before it.
  claim if (old self).deadline() is some(deadline) and now < deadline {
    @held() == old @held()
  } else {
    @held().is_empty()
  }

  claim never allocates
  claim terminates

  @queue.forget_events()
  if @is_due(now) { @pass_on_oldest(now) }
}

fn Filter.on_flush(edit self) {
  claim comes_out_in_order(old @held(), @queue.events(), @held()) and @held().is_empty()
  claim types_every_press(@queue.events())
  claim @queue.sent() == old @queue.sent() + @queue.events()
  claim @burst == old @burst and @settings == old @settings
  claim never allocates
  claim terminates

  @queue.forget_events()
  @pass_on_all()
}

fn Filter.pass_on_all(edit self) {
  if @queue.held().is_empty() { return }
  for stroke in @queue.held() { @passed.add(stroke) }
  @queue.pass_on(@queue.held().size)
}

// Passes on the oldest stroke, and those after it up to one that could still start a scan.
fn Filter.pass_on_oldest(edit self, now: Duration) {
  (count, deadline) = skip_typing(edit @passed, @queue.held(), 1, now, @settings)
  @queue.pass_on(count)
  if deadline is some(until) { @reason = :taps(until) }
}

// Finds the first held stroke, at `from` or later, that could start a scan once a person's presses
// are left out. Returns how many come before it, which it adds to `passed`, and its deadline.
fn skip_typing(
  edit passed: PassedOn,
  held: [Stroke],
  from: Size,
  now: Duration,
  settings: Settings,
) -> (Size, Duration?) {
  for start, stroke in held {
    if settings.allow_typing
        and start >= from
        and stroke.is_press()
        and not passed.has_tap_near(stroke.at, held[start..])
        and deadline_of_taps(held[start..], now, settings) is some(deadline) {
      return (start, deadline)
    }

    passed.add(stroke)
  }

  (held.size, none)
}

fn Filter.is_due(self, now: Duration) -> Bool { @deadline() is some(deadline) and now >= deadline }

// A time before the last press means that the clock was set back, so the pause can't be measured.
fn Filter.is_in_burst(self, at: Duration) -> Bool {
  @last_press is some(last) and last <= at < last + @settings.max_gap
}

fn Filter.is_just_after_scan(self, at: Duration) -> Bool {
  @scan_end is some(end) and 0s <= at - end < @settings.max_gap
}

// The claims are written in terms of these definitions, which are never compiled.

// Whether the events are for the first of the strokes, one each and in order, and the rest are
// held.
internal spec fn comes_out_in_order(strokes: [Stroke], out: [Event], held: [Stroke]) -> Bool {
  out.size + held.size == strokes.size
    and (every i, event in out { event.stroke() == strokes[i] })
    and every i, stroke in held { stroke == strokes[out.size + i] }
}

// A release may go either way, since it follows its press.
spec fn types_every_press(out: [Event]) -> Bool {
  every event in out {
    event is :typed(_) or (event is :swallowed(stroke) and not stroke.is_press())
  }
}

internal spec fn is_one_scan(out: [Event]) -> Bool {
  out.last() is some(:scan(_)) and every i, event in out[..out.size - 1] {
    event is :swallowed(_)
      or (event is :typed(stroke) and (not stroke.is_press() or is_last_of_a_shift(out, i)))
  }
}

// Whether this event is for a Shift, and no later one is for the same key.
spec fn is_last_of_a_shift(out: [Event], at: Int) -> Bool {
  event = out.get(at) else return false
  stroke = event.stroke()
  stroke.is_shift() and every i in at + 1..out.size { out[i].stroke().key() != stroke.key() }
}

// Whether the stroke presses Enter, and the press before it ended a scan less than a gap ago.
spec fn Filter.is_scans_extra_enter(self, stroke: Stroke) -> Bool {
  stroke.byte == 0x41
    and @open_scan_end() is some(end)
    and 0s <= stroke.at - end < @settings.max_gap
}

// If the last press that was fed ended a scan, returns when. What's held starts with a later press.
internal spec fn Filter.open_scan_end(self) -> Duration? {
  if @held().is_empty() { scan_end_in(@queue.sent()) } else { none }
}

// Whether the burst is still short and quick enough, and is a tag so far on one of the layouts.
internal spec fn could_be_scan(burst: [Stroke], settings: Settings) -> Bool {
  burst.size <= 128 and is_fast(burst, settings) and first_fit(burst, settings) is not none
}

internal spec fn first_fit(burst: [Stroke], settings: Settings) -> Layout? {
  settings.layouts[try settings.layouts.find_where(layout => fits(burst, settings.format, layout))]
}

// Nothing has waited for `max_hold`, and nothing waits once the keys have been quiet for `max_gap`.
spec fn Filter.holds_nothing_overdue(self, now: Duration) -> Bool {
  (every stroke in @held() { now - stroke.at < @settings.max_hold })
    and if not @held().is_empty() {
      last_press_in(@held()) is some(at) and now - at < @settings.max_gap
    }
}

// Whether the strokes begin with a press, and each later one is within `max_gap` of the press
// before it and within `max_hold` of the first.
internal spec fn is_fast(strokes: [Stroke], settings: Settings) -> Bool {
  claim if result { last_press_in(strokes) is some(at) and at >= strokes[0].at }
  claim if result {
    every stroke in strokes { stroke.at >= strokes[0].at }
  }

  last = strokes.last() else return false
  before = strokes[..strokes.size - 1]
  if before.size == 0 { return last.is_press() }
  is_fast(before, settings)
    and last.at - strokes[0].at < settings.max_hold
    and last_press_in(before) is some(at)
    and 0s <= last.at - at < settings.max_gap
}
