// Rules about a whole run of calls. These functions are only here to be proved, and they use the
// filter's public calls as a driver would.

import ./bursts { goes_on, has_ended }
import ./keys { Key, enter }
import ./reading { a_misfit_is_final, layouts_agree_on_the_number, text_of }
import ./wedge {
  Event, Filter, Format, Layout, Settings, Stroke, comes_out_in_order, could_be_scan, first_fit,
  is_fast, is_one_scan,
}

// A clean scan is always recognized, whatever the filter was given before it, and however often the
// clock is advanced on the way. `ticks` has the times that `advance` is given after each stroke but
// the last. Returns the events of the last call.
pub fn feed_clean_scan(
  edit filter: Filter,
  strokes: [Stroke],
  ticks: [List<Duration>],
  layout: Layout,
  number: Int,
) -> List<Event> {
  proved require is_clean_scan(strokes, filter.settings, layout, number)
  proved require not goes_on(filter.burst, strokes[0].at, filter.settings.max_gap)
  proved require ticks.size == strokes.size - 1 and every i, times in ticks {
    every now in times { now <= strokes[i + 1].at }
  }

  claim comes_out_in_order(strokes, result, filter.held()) and filter.held().is_empty()
  claim is_one_scan(result)
  claim result.last() is some(:scan(scan)) and scan.layout == first_fit(strokes, filter.settings)

  // The scan has the tag's own number, even if it was read on another layout than the scanner's.
  claim result.last() is some(:scan(scan)) and scan.number == number

  // It leaves the filter ready for `feed_extra_enter`.
  claim filter.open_scan_end() == strokes[strokes.size - 1].at
  claim filter.settings == old filter.settings

  for i, times in ticks {
    invariant filter.settings == old filter.settings
    invariant if i == 0 {
      not goes_on(filter.burst, strokes[0].at, filter.settings.max_gap)
    } else {
      filter.held() == strokes[..i] and filter.burst == strokes[..i]
    }

    proof each_start_could_be_scan(strokes, i + 1, filter.settings, layout, number)
    prove strokes[..i + 1] == strokes[..i] + [strokes[i]]
    _ = filter.feed(strokes[i])
    for now in times {
      invariant filter.settings == old filter.settings and filter.held() == strokes[..i + 1]
      invariant filter.burst == strokes[..i + 1]

      _ = filter.advance(now)
    }
  }

  proof each_start_could_be_scan(strokes, strokes.size, filter.settings, layout, number)
  prove strokes == strokes[..strokes.size - 1] + [strokes[strokes.size - 1]]
  events = copy filter.feed(strokes[strokes.size - 1])
  prove filter.burst == strokes
  proof {
    if events.last() is some(:scan(scan)) {
      layouts_agree_on_the_number(
        strokes, filter.settings.format, layout, scan.layout, number, scan.number,
      )
    }
  }

  events
}

// A call that presses no key.
pub type QuietCall = release(Key, Duration) | advance(Duration) | flush

// An Enter that comes straight after a scan never reaches the form, whatever keys come up between
// them and whatever else the driver calls. Returns the events for that Enter.
pub fn feed_extra_enter(edit filter: Filter, calls: [QuietCall], at: Duration) -> List<Event> {
  proved require filter.open_scan_end() is some(end) and 0s <= at - end < filter.settings.max_gap

  claim result == [:swallowed(Stroke { byte: 0x41, at })] and filter.held().is_empty()

  // The scan takes no further one.
  claim filter.open_scan_end() is none

  for call in calls {
    invariant filter.open_scan_end() == (old filter).open_scan_end()

    match call {
      :release(key, now) => _ = filter.feed(Stroke.release(key, now))
      :advance(now) => _ = filter.advance(now)
      :flush => _ = filter.flush()
    }
  }

  copy filter.feed(Stroke.press(enter, at))
}

// Shows that the rules above aren't empty, since a real scan meets their conditions, with either
// ending key.
pub fn feed_example(ending: Key) -> (List<Event>, List<Event>) {
  proved require ending is 0x41 | 0x44

  claim result.0.last() is some(:scan(scan)) and scan.number == 17
  claim result.1 == [:swallowed(Stroke { byte: 0x41, at: 12ms })]

  var filter = Filter.new(Settings { format: Format { prefix: "", digits: 2 }, layouts: [:us] })
  strokes: List<Stroke> = [
    Stroke.press(0x01, 0s),
    Stroke.press(0x07, 4ms),
    Stroke.press(ending, 8ms),
  ]
  scanned = feed_clean_scan(edit filter, strokes, [[2ms, 4ms], []], :us, 17)
  (scanned, feed_extra_enter(edit filter, [:release(ending, 10ms), :flush], 12ms))
}

// Whether the strokes are one quick burst, which types the tag with this number on a listed layout.
spec fn is_clean_scan(strokes: [Stroke], settings: Settings, layout: Layout, number: Int) -> Bool {
  2 <= strokes.size <= 128
    and strokes[0].is_press()
    and has_ended(strokes)
    and (every i in 1..strokes.size {
      goes_on(strokes[..i], strokes[i].at, settings.max_gap)
        and strokes[i].at < strokes[0].at + settings.max_hold
    })
    and settings.layouts.has(layout)
    and settings.format.is_tag(text_of(strokes, layout), number)
}

proof fn each_start_could_be_scan(
  strokes: [Stroke],
  size: Int,
  settings: Settings,
  layout: Layout,
  number: Int,
) {
  require is_clean_scan(strokes, settings, layout, number), 1 <= size <= strokes.size

  claim could_be_scan(strokes[..size], settings)

  a_misfit_is_final(strokes, size, settings.format, layout)
  if size > 1 {
    each_start_could_be_scan(strokes, size - 1, settings, layout, number)
  }
}
