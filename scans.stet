// What a scan is. The claims are written in terms of these definitions, which are never compiled.

import ./bursts { has_repeat, last_press_in }
import ./events { Event }
import ./keys { Stroke }
import ./layouts { Layout }
import ./reading { fits, text_of }
import ./settings { Settings }

// The most strokes that README.md lets a scan have. This isn't the queue's `capacity`, so that the
// proofs fail if the buffer stops matching the promise.
pub const max_scan_size = 128

// Whether the burst is still short and quick enough, has no repeat, and is a tag so far on one of
// the layouts.
pub spec fn could_be_scan(burst: [Stroke], settings: Settings) -> Bool {
  burst.size <= max_scan_size
    and is_fast(burst, settings)
    and not has_repeat(burst)
    and first_fit(burst, settings) is not none
}

pub spec fn first_fit(burst: [Stroke], settings: Settings) -> Layout? {
  settings.layouts[try settings.layouts.find_where(layout => fits(burst, settings.format, layout))]
}

// Whether the strokes begin with a press, and each later one is within `max_gap` of the press
// before it and within `max_hold` of the first.
pub spec fn is_fast(strokes: [Stroke], settings: Settings) -> Bool {
  claim if result { last_press_in(strokes) is some(at) and at >= strokes[0].at }
  claim if result {
    every stroke in strokes { stroke.at >= strokes[0].at }
  }

  last = strokes.last() else return false
  before = strokes[..strokes.size - 1]
  if before.size == 0 { return last.is_press() }
  is_fast(before, settings)
    and last.at - strokes[0].at < settings.max_hold
    and last_press_in(before) is some(at)
    and 0s <= last.at - at < settings.max_gap
}

// Whether the events are a scan of the whole burst, which is fast and types a valid tag with the
// number that's reported, on the first layout that fits.
pub spec fn is_whole_scan(out: [Event], burst: [Stroke], settings: Settings) -> Bool {
  is_one_scan(out)
    and out.last() is some(:scan(scan))
    and is_fast(burst, settings)
    and settings.layouts.has(scan.layout)
    and first_fit(burst, settings) == scan.layout
    and settings.format.is_tag(text_of(burst, scan.layout), scan.number)
}

// A scan takes all of its presses, apart from a Shift that's still down at its end.
pub spec fn is_one_scan(out: [Event]) -> Bool {
  out.last() is some(:scan(_)) and every i, event in out[..out.size - 1] {
    event is :swallowed(_)
      or (event is :typed(stroke) and (not stroke.is_press() or is_last_of_a_shift(out, i)))
  }
}

// Whether this event is for a Shift, and no later one is for the same key.
spec fn is_last_of_a_shift(out: [Event], at: Int) -> Bool {
  event = out.get(at) else return false
  stroke = event.stroke()
  stroke.is_shift() and every i in at + 1..out.size { out[i].stroke().key() != stroke.key() }
}
