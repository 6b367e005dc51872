// Finds a scan among held strokes that aren't one as a whole, by leaving out a person's presses.

import ./bursts { ends_burst, ends_only_once, goes_on, is_ending, last_press_in }
import ./events { Event, keeps_shifts_true, scan_end_in, types_every_press, types_with_true_shifts }
import ./guesses {
  a_later_tap_follows_one, a_scan_starts_with_a_fit, a_start_was_one_before,
  an_ended_start_is_a_scan, could_start_scan, could_start_scan_until, deadline_of_taps, read_taps,
  without_persons,
}
import ./keys { Stroke }
import ./queue { Queue, capacity }
import ./reading { an_ending_completes, text_of }
import ./scans { first_fit, is_fast, max_scan_size }
import ./settings { Settings }
import ./taps { PassedOn, has_tap_before, is_tap, more_strokes_keep_a_tap, an_ending_adds_no_tap }

// What became of the latest stroke: it's held until a deadline, it ended a scan, or it has come out
// in some other way.
pub type Outcome = held(Duration) | scanned | sent

// Sends on all of the held strokes that can be decided, now that the last of them has come. No scan
// starts before `from`. `is_enter_after_scan` says that the last is a scan's extra Enter, unless a
// tap has come before it.
pub fn sift(
  edit queue: Queue,
  edit passed: PassedOn,
  from: Size,
  is_enter_after_scan: Bool,
  settings: Settings,
) -> Outcome {
  proved require passed.max_gap == settings.max_gap
  proved require queue.held_for_proofs().size > 0 and ends_only_once(queue.held_for_proofs())
  proved require if is_enter_after_scan { queue.held_for_proofs().last()?.byte == 0x41 }

  spec held = old queue.held()
  spec last = held[held.size - 1]
  spec burst = old passed.strokes + held
  spec first = old passed.strokes.size
  spec is_extra_enter = is_enter_after_scan and has_no_tap(burst, settings.max_gap)
  spec had_only_typing = types_every_press(old queue.events())
  spec had_true_shifts = keeps_shifts_true(old queue.sent())

  claim queue.continues(old queue) and passed.max_gap == settings.max_gap
  claim if had_true_shifts { keeps_shifts_true(queue.sent()) }

  claim if had_true_shifts
      and not settings.allow_typing
      and types_with_true_shifts(old queue.sent()) {
    types_with_true_shifts(queue.sent())
  }

  claim if result is :held(deadline) {
    not is_ending(last)
      and from <= held.size - queue.held().size
      and last.at < deadline
      and queue.held().first() is some(start)
      and start.is_press()
      and could_be_typed_over(burst, passed.strokes.size, last.at, settings)
      and could_start_scan_until(queue.held(), deadline, settings)
  } else {
    queue.held().is_empty()
  }

  claim if result is :scanned {
    is_ending(last)
      and queue.events().last() is some(:scan(scan))
      and scan.enter == last
      and scan_end_in(queue.sent()) == last.at
  }

  claim if had_only_typing {
    if result is :scanned {
      any start in 0..burst.size { is_typed_over_scan(queue.events(), burst, start, settings) }
    } else if is_extra_enter {
      queue.events().last() == :swallowed(last)
        and types_every_press(queue.events()[..queue.events().size - 1])
    } else {
      types_every_press(queue.events())
    }
  }

  claim if result is not :scanned {
    passed.strokes + queue.held() == burst and every start in first + from..passed.strokes.size {
      not could_be_typed_over(burst, start, last.at, settings)
    }
  }

  claim if result is :sent {
    scan_end_in(queue.sent())
      == if any stroke in held { stroke.is_press() } { none } else { scan_end_in(old queue.sent()) }
  }

  stroke = queue.held()[queue.held().size - 1]
  (count, deadline) = skip_typing(edit passed, queue.held(), from, stroke.at, settings)
  prove burst[first + count..] == held[count..] and passed.strokes + held[count..] == burst
  if deadline is some(until) {
    queue.pass_on(count)
    if not ends_burst(stroke) { return :held(until) }

    // What's left ends as a tag, so its taps are a scan.
    spec typed = queue.events()
    spec rest = queue.held()
    prove if had_only_typing { types_every_press(typed) }
    proof an_ended_start_is_a_scan(rest, last.at, settings)
    proof an_ending_adds_no_tap(rest, settings.max_gap)
    tag = read_taps(queue.held(), settings) else panic("the taps fit a layout")
    layout = settings.layouts[tag.choice]
    proof an_ending_completes(tag, without_persons(rest, settings.max_gap), settings.format, layout)
    queue.swallow(tag.progress.number, layout, :taps_within(settings.max_gap))
    prove is_scan_of_taps(queue.events()[typed.size..], rest, settings)
    return :scanned
  }

  if is_enter_after_scan and not passed.has_tap() {
    queue.pass_on(count - 1)
    queue.add_to_last_scan()
  } else {
    queue.pass_on(count)
  }

  :sent
}

// Finds the first held stroke, at `from` or later, that could start a scan once a person's presses
// are left out. Returns how many come before it, which it adds to `passed`, and its deadline.
pub fn skip_typing(
  edit passed: PassedOn,
  held: [Stroke],
  from: Size,
  now: Duration,
  settings: Settings,
) -> (Size, Duration?) {
  proved require held.size <= capacity and passed.max_gap == settings.max_gap

  spec burst = old passed.strokes + held
  spec first = old passed.strokes.size

  claim result.0 <= held.size and passed.strokes == old passed.strokes + held[..result.0]
  claim passed.max_gap == settings.max_gap
  claim every start in first + from..first + result.0 {
    not could_be_typed_over(burst, start, now, settings)
  }

  claim if result.1 is some(deadline) {
    from <= result.0 < held.size
      and held[result.0].is_press()
      and now < deadline
      and could_be_typed_over(burst, first + result.0, now, settings)
      and could_start_scan_until(held[result.0..], deadline, settings)
  } else {
    result.0 == held.size
  }

  for i, stroke in held {
    proof a_scan_starts_with_a_fit(held[i..], now, settings)
    if settings.allow_typing
        and i >= from
        and stroke.is_press()
        and not passed.has_tap_near(stroke.at, held[i..])
        and deadline_of_taps(held[i..], now, settings) is some(deadline) {
      return (i, deadline)
    }

    passed.add(stroke)
  }

  (held.size, none)
}

// The claims are written in terms of these definitions, which are never compiled.

pub spec fn has_no_tap(burst: [Stroke], max_gap: Duration) -> Bool {
  every i in 0..burst.size { not is_tap(burst, i, max_gap) }
}

// Whether a scan that's typed over could still begin at `start` in this burst.
pub spec fn could_be_typed_over(
  burst: [Stroke],
  start: Int,
  now: Duration,
  settings: Settings,
) -> Bool {
  may_start_at(burst, start, settings) and could_start_scan(burst[start..], now, settings)
}

// Whether typing is allowed, and no tap comes within a gap before the stroke at `start`.
pub spec fn may_start_at(burst: [Stroke], start: Int, settings: Settings) -> Bool {
  settings.allow_typing
    and 0 <= start < burst.size
    and not has_tap_before(burst, start, burst[start].at, settings.max_gap)
}

// Whether the events end with a scan of the burst's taps from `start` on, and take no other press.
pub spec fn is_typed_over_scan(
  out: [Event],
  burst: [Stroke],
  start: Int,
  settings: Settings,
) -> Bool {
  first = out.size - (burst.size - start)
  first >= 0
    and may_start_at(burst, start, settings)
    and types_every_press(out[..first])
    and is_scan_of_taps(out[first..], burst[start..], settings)
}

// Whether the events swallow just the taps, which are fast and type a valid tag with the number
// that's reported, on the first layout that fits.
pub spec fn is_scan_of_taps(out: [Event], strokes: [Stroke], settings: Settings) -> Bool {
  own = without_persons(strokes, settings.max_gap)
  out.size == strokes.size <= max_scan_size
    and is_tap(strokes, 0, settings.max_gap)
    and out.last() is some(:scan(scan))
    and scan.enter == strokes[strokes.size - 1]
    and (every i in 0..out.size - 1 {
      out[i].is_for(strokes[i], is_tap(strokes, i, settings.max_gap))
    })
    and is_fast(own, settings)
    and first_fit(own, settings) == scan.layout
    and settings.format.is_tag(text_of(own, scan.layout), scan.number)
}

// What could be a scan after one more stroke could be one at any time until then.
pub proof fn it_could_before(
  burst: [Stroke],
  stroke: Stroke,
  start: Int,
  now: Duration,
  settings: Settings,
) {
  require 0 <= start < burst.size, could_be_typed_over(burst + [stroke], start, stroke.at, settings)

  claim burst[burst.size - 1].at <= stroke.at
  claim last_press_in(burst) is some(last) and last <= stroke.at < last + settings.max_gap
  claim if burst[burst.size - 1].at <= now <= stroke.at {
    could_be_typed_over(burst, start, now, settings)
  }

  a_start_was_one_before(burst[start..], stroke, now, settings)
  more_strokes_keep_a_tap(burst, stroke, settings.max_gap)
  the_last_press_is_kept(burst, start)
}

pub proof fn the_last_press_is_kept(burst: [Stroke], start: Int) {
  require 0 <= start <= burst.size

  claim if last_press_in(burst[start..]) is not none {
    last_press_in(burst) == last_press_in(burst[start..])
  }

  if start < burst.size { the_last_press_is_kept(burst[..burst.size - 1], start) }
}

// A burst can't end with two scans, since the shorter would begin just after a tap of the longer.
pub proof fn a_scan_has_one_start(burst: [Stroke], start: Int, later: Int, settings: Settings) {
  require 0 <= start < later < burst.size, is_ending(burst[burst.size - 1]), ends_only_once(burst)
  require is_tap(burst[start..], 0, settings.max_gap), is_tap(burst[later..], 0, settings.max_gap)
  require is_fast(without_persons(burst[start..], settings.max_gap), settings)
  require burst[later].at < burst[later].at + settings.max_gap

  claim not may_start_at(burst, later, settings)

  a_later_tap_follows_one(burst[start..], later - start, settings)
}
