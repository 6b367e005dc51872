// Rules about a whole run of calls. These functions are only here to be proved, and they use the
// filter's public calls as a driver would.

part proofs/proved

import ./bursts { ends_only_once, goes_on, has_ended, has_repeat }
import ./events { comes_out_in_order }
import ./guesses { a_scan_is_a_start, picked, runs_forward, scanners_picks, without_persons }
import ./keys { Key, enter }
import ./reading { a_misfit_is_final, layouts_agree_on_the_number, text_of }
import ./scans { could_be_scan, first_fit, is_fast, is_one_scan, is_whole_scan, max_scan_size }
import ./taps { is_owned_by, is_tap }
import ./typing {
  a_scan_has_one_start, could_be_typed_over, is_typed_over_scan, it_could_before, may_start_at,
}
import ./wedge { Event, Filter, Format, Layout, Settings, Stroke }

// A clean scan is always recognized, whatever the filter was given before it, and however often the
// clock is advanced on the way. `ticks` has the times that `advance` is given after each stroke but
// the last. Returns the events of the last call.
pub fn feed_clean_scan(
  edit filter: Filter,
  strokes: [Stroke],
  ticks: [List<Duration>],
  layout: Layout,
  number: Int,
) -> List<Event> {
  proved require is_clean_scan(strokes, filter.settings, layout, number)
  proved require not goes_on(filter.burst, strokes[0].at, filter.settings.max_gap)
  proved require ticks.size == strokes.size - 1 and every i, times in ticks {
    every now in times { now <= strokes[i + 1].at }
  }

  claim comes_out_in_order(strokes, result, filter.held()) and filter.held().is_empty()
  claim is_one_scan(result)
  claim result.last() is some(:scan(scan)) and scan.layout == first_fit(strokes, filter.settings)

  // The scan has the tag's own number, even if it was read on another layout than the scanner's.
  claim result.last() is some(:scan(scan)) and scan.number == number

  // It leaves the filter ready for `feed_extra_enter`.
  claim filter.open_scan_end() == strokes[strokes.size - 1].at
  claim filter.settings == old filter.settings

  for i, times in ticks {
    invariant if i == 0 {
      not goes_on(filter.burst, strokes[0].at, filter.settings.max_gap)
    } else {
      filter.held() == strokes[..i] and filter.burst == strokes[..i]
    }

    proof each_start_could_be_scan(strokes, i + 1, filter.settings, layout, number)
    prove strokes[..i + 1] == strokes[..i] + [strokes[i]]
    _ = filter.feed(strokes[i])
    for now in times {
      invariant filter.settings == old filter.settings and filter.held() == strokes[..i + 1]
      invariant filter.burst == strokes[..i + 1]

      _ = filter.advance(now)
    }
  }

  proof each_start_could_be_scan(strokes, strokes.size, filter.settings, layout, number)
  prove strokes == strokes[..strokes.size - 1] + [strokes[strokes.size - 1]]
  events = copy filter.feed(strokes[strokes.size - 1])
  prove filter.burst == strokes
  proof {
    if events.last() is some(:scan(scan)) {
      layouts_agree_on_the_number(
        strokes, filter.settings.format, layout, scan.layout, number, scan.number,
      )
    }
  }

  events
}

// After a change of format, a clean scan of the new one gives its own number, whatever formats and
// strokes the filter had before.
pub fn feed_scan_of_new_format(
  edit filter: Filter,
  format: Format,
  strokes: [Stroke],
  ticks: [List<Duration>],
  layout: Layout,
  number: Int,
) -> List<Event> {
  proved require is_clean_scan(strokes, Settings { ..filter.settings, format }, layout, number)
  proved require not goes_on(filter.burst, strokes[0].at, filter.settings.max_gap)
  proved require ticks.size == strokes.size - 1 and every i, times in ticks {
    every now in times { now <= strokes[i + 1].at }
  }

  claim comes_out_in_order(strokes, result, filter.held()) and is_one_scan(result)
  claim result.last() is some(:scan(scan)) and scan.number == number
  claim filter.settings == Settings { ..old filter.settings, format }

  _ = filter.set_format(format)
  feed_clean_scan(edit filter, strokes, ticks, layout, number)
}

// With typing, strokes that are a clean scan without a person's presses are always recognized too,
// whatever keys the person pressed before or during them. The scan takes just their taps.
pub fn feed_typed_over_scan(
  edit filter: Filter,
  strokes: [Stroke],
  ticks: [List<Duration>],
  layout: Layout,
  number: Int,
) -> List<Event> {
  proved require is_clean_without_persons(strokes, filter.settings, layout, number)

  spec earlier = if goes_on(old filter.burst, strokes[0].at, old filter.settings.max_gap) {
    old filter.burst
  } else {
    []
  }

  spec burst = earlier + strokes

  proved require may_start_at(burst, earlier.size, filter.settings)
  proved require ticks.size == strokes.size - 1 and every i, times in ticks {
    every now in times { now <= strokes[i + 1].at }
  }

  claim result.last() is some(:scan(_)) and filter.held().is_empty()
  claim filter.open_scan_end() == strokes[strokes.size - 1].at
  claim filter.settings == old filter.settings

  // If the burst is a tag even with the person's presses, that's the scan instead. It can't be if
  // they pressed any key but a Shift.
  claim if has_persons_key(earlier, strokes, filter.settings.max_gap) {
    not could_be_scan(burst, filter.settings)
  }

  claim if not could_be_scan(burst, filter.settings) {
    is_typed_over_scan(result, burst, earlier.size, filter.settings)
      and result.last() is some(:scan(scan))
      and scan.number == number
  }

  spec settings = filter.settings
  spec own = without_persons(strokes, settings.max_gap)
  proof each_start_could_be_scan(own, own.size, settings, layout, number)
  proof a_scan_is_a_start(strokes, settings)
  proof a_persons_key_is_too_many(earlier, strokes, settings, layout, number)
  for i, times in ticks {
    invariant if i == 0 {
      filter.burst == old filter.burst
    } else {
      filter.burst == burst[..earlier.size + i] and filter.held().size >= i
    }

    spec size = earlier.size + i
    proof each_start_could_be_typed_over(burst, earlier.size, size + 1, strokes[i].at, settings)
    prove burst[..size + 1] == burst[..size] + [strokes[i]]
    proof {
      if i > 0 {
        each_start_could_be_typed_over(burst, earlier.size, size, strokes[i].at, settings)
      }
    }

    _ = filter.feed(strokes[i])
    prove filter.burst == burst[..size + 1]
    for now in times {
      invariant filter.burst == burst[..size + 1] and filter.held().size > i

      proof each_start_could_be_typed_over(burst, earlier.size, size + 1, now, settings)

      // A tick that's timed before the last stroke comes before any deadline.
      prove filter.held().last() == strokes[i]
      prove filter.deadline() is some(deadline) and strokes[i].at < deadline
      _ = filter.advance(now)
    }
  }

  spec last = strokes[strokes.size - 1]
  proof each_start_could_be_typed_over(burst, earlier.size, burst.size - 1, last.at, settings)
  prove burst == burst[..burst.size - 1] + [last]
  events = copy filter.feed(strokes[strokes.size - 1])
  prove every start in 0..burst.size {
    if is_typed_over_scan(events, burst, start, settings) { start == earlier.size }
  } by {
    if start != earlier.size {
      a_scan_has_one_start(burst, min(start, earlier.size), max(start, earlier.size), settings)
    }
  }

  proof {
    if events.last() is some(:scan(scan)) and not could_be_scan(burst, settings) {
      layouts_agree_on_the_number(own, settings.format, layout, scan.layout, number, scan.number)
    }
  }

  events
}

// A key's repeats never spell a tag. A person holds a key, so that it's pressed at each of `times`,
// and may let it go. Whatever they press next, such as Enter, makes no scan. Returns its events.
pub fn feed_held_key(
  edit filter: Filter,
  key: Key,
  times: [Duration],
  up_at: Duration?,
  next: Stroke,
) -> List<Event> {
  proved require times.size > 0 and not goes_on(filter.burst, times[0], filter.settings.max_gap)

  claim result.last() is not some(:scan(_))

  for i, at in times {
    invariant if i == 0 {
      not goes_on(filter.burst, times[0], filter.settings.max_gap)
    } else {
      every stroke in filter.burst { stroke.byte == key }
    }

    _ = filter.feed(Stroke.press(key, at))
  }

  if up_at is some(at) { _ = filter.feed(Stroke.release(key, at)) }
  events = copy filter.feed(next)
  proof {
    if filter.burst.size > 0 {
      a_held_key_is_no_tag(filter.burst, key, events, filter.settings)
    }
  }

  events
}

// A call that presses no key.
pub type QuietCall = release(Key, Duration) | advance(Duration) | flush | set_format(Format)

// An Enter that comes straight after a scan never reaches the form, whatever keys come up between
// them and whatever else the driver calls. Returns the events for that Enter.
pub fn feed_extra_enter(edit filter: Filter, calls: [QuietCall], at: Duration) -> List<Event> {
  proved require filter.open_scan_end() is some(end) and 0s <= at - end < filter.settings.max_gap

  claim result == [:swallowed(Stroke { byte: 0x41, at })] and filter.held().is_empty()

  // The scan takes no further one.
  claim filter.open_scan_end() is none

  for call in calls {
    invariant filter.open_scan_end() == (old filter).open_scan_end()
    invariant filter.settings.max_gap == old filter.settings.max_gap

    match call {
      :release(key, now) => _ = filter.feed(Stroke.release(key, now))
      :advance(now) => _ = filter.advance(now)
      :flush => _ = filter.flush()
      :set_format(format) => _ = filter.set_format(format)
    }
  }

  copy filter.feed(Stroke.press(enter, at))
}

// Shows that the rules above aren't empty, since a real scan meets their conditions, with either
// ending key.
pub fn feed_example(ending: Key) -> (List<Event>, List<Event>) {
  proved require ending is 0x41 | 0x44

  claim result.0.last() is some(:scan(scan)) and scan.number == 17
  claim result.1 == [:swallowed(Stroke { byte: 0x41, at: 12ms })]

  var filter = Filter.new(Settings { format: Format { prefix: "", digits: 2 }, layouts: [:us] })
  strokes: List<Stroke> = [
    Stroke.press(0x01, 0s),
    Stroke.press(0x07, 4ms),
    Stroke.press(ending, 8ms),
  ]
  scanned = feed_clean_scan(edit filter, strokes, [[2ms, 4ms], []], :us, 17)
  (scanned, feed_extra_enter(edit filter, [:release(ending, 10ms), :flush], 12ms))
}

// The same goes for a scan that's typed over. A is pressed before it, and Space during it.
pub fn feed_typed_over_example() -> List<Event> {
  claim result.last() is some(:scan(scan)) and scan.number == 17

  var filter = Filter.new(Settings { format: Format { prefix: "", digits: 2 }, layouts: [:us] })
  _ = filter.feed(Stroke.press(0x20, 0s))
  strokes: List<Stroke> = [
    Stroke.press(0x01, 1ms),
    Stroke.release(0x01, 2ms),
    Stroke.press(0x40, 3ms),
    Stroke.press(0x07, 4ms),
    Stroke.release(0x07, 5ms),
    Stroke.press(enter, 6ms),
  ]
  feed_typed_over_scan(edit filter, strokes, [[2ms], [], [], [], []], :us, 17)
}

// The claims are written in terms of these definitions, which are never compiled.

spec fn is_clean_scan(strokes: [Stroke], settings: Settings, layout: Layout, number: Int) -> Bool {
  is_quick_tag(strokes, settings, layout, number) and not has_repeat(strokes)
}

// Whether the strokes are one quick burst, which types the tag with this number on a listed layout.
spec fn is_quick_tag(strokes: [Stroke], settings: Settings, layout: Layout, number: Int) -> Bool {
  2 <= strokes.size <= max_scan_size
    and strokes[0].is_press()
    and has_ended(strokes)
    and (every i in 1..strokes.size {
      goes_on(strokes[..i], strokes[i].at, settings.max_gap)
        and strokes[i].at < strokes[0].at + settings.max_hold
    })
    and settings.layouts.has(layout)
    and settings.format.is_tag(text_of(strokes, layout), number)
}

// Whether the strokes run from a tap to an ending key, in order and within the buffer and the set
// delay, and are a quick tag once a person's presses are left out.
//
// Unlike `is_clean_scan`, this needn't rule out a repeat. A press whose key goes down again before
// it comes up is a person's, so what's left never has one.
spec fn is_clean_without_persons(
  strokes: [Stroke],
  settings: Settings,
  layout: Layout,
  number: Int,
) -> Bool {
  2 <= strokes.size <= max_scan_size
    and is_tap(strokes, 0, settings.max_gap)
    and has_ended(strokes)
    and ends_only_once(strokes)
    and runs_forward(strokes, strokes[strokes.size - 1].at)
    and strokes[strokes.size - 1].at < strokes[0].at + settings.max_hold
    and is_quick_tag(without_persons(strokes, settings.max_gap), settings, layout, number)
}

// Whether a key other than a Shift was pressed earlier in the burst, or by a person in the strokes.
spec fn has_persons_key(earlier: [Stroke], strokes: [Stroke], max_gap: Duration) -> Bool {
  earlier.any(stroke => is_char(stroke)) or any i, stroke in strokes {
    is_char(stroke) and is_owned_by(:person, strokes, i, max_gap)
  }
}

spec fn is_char(stroke: Stroke) -> Bool { stroke.is_press() and not stroke.is_shift() }
