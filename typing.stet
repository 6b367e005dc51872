// Finds a scan among held strokes that aren't one as a whole, by leaving out a person's presses.
// None of this runs unless `allow_typing` is on.

import ./bursts { ends_burst, ends_only_once, has_ended, is_ending, last_press_in }
import ./events { Event, keeps_shifts_true, scan_end_in, types_every_press }
import ./guesses {
  a_later_tap_follows_one, a_scan_starts_with_a_fit, a_start_was_one_before,
  an_ended_start_is_a_scan, could_start_scan, could_start_scan_until, deadline_of_taps, read_taps,
  without_persons,
}
import ./keys { Stroke }
import ./queue { Queue, capacity }
import ./reading { an_ending_completes, text_of }
import ./scans { first_fit, is_fast, max_scan_size }
import ./settings { Settings }
import ./taps {
  PassedOn, has_tap_before, is_tap, more_strokes_keep_a_tap, an_ending_adds_no_tap, owner,
}

// Sends on all of the held strokes, the last of which has ended their burst. If its last taps are a
// tag, they're swallowed as a scan, and this returns true.
pub fn send_ended_burst(edit queue: Queue, edit passed: PassedOn, settings: Settings) -> Bool {
  proved require settings.allow_typing and passed.max_gap == settings.max_gap
  proved require queue.held_for_proofs().size > 0 and has_ended(queue.held_for_proofs())
  proved require ends_only_once(queue.held_for_proofs())

  spec held = old queue.held()
  spec last = held[held.size - 1]
  spec burst = old passed.strokes + held

  claim queue.continues(old queue) and queue.held().is_empty()
  claim passed.max_gap == settings.max_gap
  claim if keeps_shifts_true(old queue.sent()) { keeps_shifts_true(queue.sent()) }
  claim if result {
    queue.events().last() is some(:scan(scan))
      and scan.enter == last
      and scan_end_in(queue.sent()) == last.at
  } else {
    scan_end_in(queue.sent()) is none and every start in old passed.strokes.size..burst.size {
      not could_be_typed_over(burst, start, last.at, settings)
    }
  }

  claim if types_every_press(old queue.events()) {
    if result {
      any start in 0..burst.size { is_typed_over_scan(queue.events(), burst, start, settings) }
    } else {
      types_every_press(queue.events())
    }
  }

  ending = queue.held()[queue.held().size - 1]
  (count, deadline) = skip_typing(edit passed, queue.held(), 0, ending.at, settings)
  prove burst[old passed.strokes.size + count..] == held[count..]
  queue.pass_on(count)
  if deadline is none { return false }

  // What's left ends as a tag, so its taps are a scan. This can't be a function of its own. It
  // would need that fact as a `proved require`, which would stop a caller's release.
  spec typed = queue.events()
  spec rest = queue.held()
  prove if types_every_press(old queue.events()) { types_every_press(typed) }
  proof an_ended_start_is_a_scan(rest, last.at, settings)
  proof an_ending_adds_no_tap(rest, settings.max_gap)
  tag = read_taps(queue.held(), settings) else panic("the taps fit a layout")
  layout = settings.layouts[tag.choice]
  proof an_ending_completes(tag, without_persons(rest, settings.max_gap), settings.format, layout)
  queue.swallow(tag.progress.number, layout, :taps_within(settings.max_gap))
  prove is_scan_of_taps(queue.events()[typed.size..], rest, settings)
  true
}

// Whether a burst's presses so far may all be a person's, since none of them is a tap.
pub fn is_free_of_taps(passed: PassedOn, held: [Stroke]) -> Bool {
  claim result == has_no_tap(passed.strokes + held, passed.max_gap)

  if passed.has_tap(held) { return false }
  for i, stroke in held {
    is_a_tap = stroke.is_press()
      and not ends_burst(stroke)
      and owner(stroke, held[i + 1..], passed.max_gap) is :scanner
    if is_a_tap { return false }
  }

  true
}

// Finds the first held stroke, at `from` or later, that could start a scan once a person's presses
// are left out. Returns how many come before it, which it adds to `passed`, and its deadline.
// It's inline because a call would slow down each stroke of another barcode.
pub inline fn skip_typing(
  edit passed: PassedOn,
  held: [Stroke],
  from: Size,
  now: Duration,
  settings: Settings,
) -> (Size, Duration?) {
  proved require settings.allow_typing and passed.max_gap == settings.max_gap
  proved require held.size <= capacity

  spec burst = old passed.strokes + held
  spec first = old passed.strokes.size

  claim result.0 <= held.size and passed.strokes == old passed.strokes + held[..result.0]
  claim passed.max_gap == settings.max_gap
  claim every start in first + from..first + result.0 {
    not could_be_typed_over(burst, start, now, settings)
  }

  claim if result.1 is some(deadline) {
    from <= result.0 < held.size
      and held[result.0].is_press()
      and now < deadline
      and could_be_typed_over(burst, first + result.0, now, settings)
      and could_start_scan_until(held[result.0..], deadline, settings)
  } else {
    result.0 == held.size
  }

  for i, stroke in held {
    proof a_scan_starts_with_a_fit(held[i..], now, settings)
    if i >= from
        and stroke.is_press()
        and not passed.has_tap_near(stroke.at, held[i..])
        and deadline_of_taps(held[i..], now, settings) is some(deadline) {
      return (i, deadline)
    }

    passed.add(stroke)
  }

  (held.size, none)
}

// The claims are written in terms of these definitions, which are never compiled.

pub spec fn has_no_tap(burst: [Stroke], max_gap: Duration) -> Bool {
  every i in 0..burst.size { not is_tap(burst, i, max_gap) }
}

// Whether a scan that's typed over could still begin at `start` in this burst.
pub spec fn could_be_typed_over(
  burst: [Stroke],
  start: Int,
  now: Duration,
  settings: Settings,
) -> Bool {
  may_start_at(burst, start, settings) and could_start_scan(burst[start..], now, settings)
}

// Whether typing is allowed, and no tap comes within a gap before the stroke at `start`.
pub spec fn may_start_at(burst: [Stroke], start: Int, settings: Settings) -> Bool {
  settings.allow_typing
    and 0 <= start < burst.size
    and not has_tap_before(burst, start, burst[start].at, settings.max_gap)
}

// Whether the events end with a scan of the burst's taps from `start` on, and take no other press.
pub spec fn is_typed_over_scan(
  out: [Event],
  burst: [Stroke],
  start: Int,
  settings: Settings,
) -> Bool {
  first = out.size - (burst.size - start)
  first >= 0
    and may_start_at(burst, start, settings)
    and types_every_press(out[..first])
    and is_scan_of_taps(out[first..], burst[start..], settings)
}

// Whether the events swallow just the taps, which are fast and type a valid tag with the number
// that's reported, on the first layout that fits.
pub spec fn is_scan_of_taps(out: [Event], strokes: [Stroke], settings: Settings) -> Bool {
  own = without_persons(strokes, settings.max_gap)
  out.size == strokes.size <= max_scan_size
    and is_tap(strokes, 0, settings.max_gap)
    and out.last() is some(:scan(scan))
    and scan.enter == strokes[strokes.size - 1]
    and (every i in 0..out.size - 1 {
      out[i].is_for(strokes[i], is_tap(strokes, i, settings.max_gap))
    })
    and is_fast(own, settings)
    and first_fit(own, settings) == scan.layout
    and settings.format.is_tag(text_of(own, scan.layout), scan.number)
}

// What could be a scan after one more stroke could be one at any time until then.
pub proof fn it_could_before(
  burst: [Stroke],
  stroke: Stroke,
  start: Int,
  now: Duration,
  settings: Settings,
) {
  require 0 <= start < burst.size, could_be_typed_over(burst + [stroke], start, stroke.at, settings)

  claim burst[burst.size - 1].at <= stroke.at
  claim last_press_in(burst) is some(last) and last <= stroke.at < last + settings.max_gap
  claim if burst[burst.size - 1].at <= now <= stroke.at {
    could_be_typed_over(burst, start, now, settings)
  }

  a_start_was_one_before(burst[start..], stroke, now, settings)
  more_strokes_keep_a_tap(burst, stroke, settings.max_gap)
  the_last_press_is_kept(burst, start)
}

pub proof fn the_last_press_is_kept(burst: [Stroke], start: Int) {
  require 0 <= start <= burst.size

  claim if last_press_in(burst[start..]) is not none {
    last_press_in(burst) == last_press_in(burst[start..])
  }

  if start < burst.size { the_last_press_is_kept(burst[..burst.size - 1], start) }
}

// A burst can't end with two scans, since the shorter would begin just after a tap of the longer.
pub proof fn a_scan_has_one_start(burst: [Stroke], start: Int, later: Int, settings: Settings) {
  require 0 <= start < later < burst.size, is_ending(burst[burst.size - 1]), ends_only_once(burst)
  require is_tap(burst[start..], 0, settings.max_gap), is_tap(burst[later..], 0, settings.max_gap)
  require is_fast(without_persons(burst[start..], settings.max_gap), settings)
  require burst[later].at < burst[later].at + settings.max_gap

  claim not may_start_at(burst, later, settings)

  a_later_tap_follows_one(burst[start..], later - start, settings)
}
