// The lemmas behind the rules in proved.stet.

part of proved

// A clean scan could be one at each of its strokes.

proof fn each_start_could_be_scan(
  strokes: [Stroke],
  size: Int,
  settings: Settings,
  layout: Layout,
  number: Int,
) {
  require is_quick_tag(strokes, settings, layout, number), 1 <= size <= strokes.size

  claim is_fast(strokes[..size], settings) and first_fit(strokes[..size], settings) is not none
  claim if not has_repeat(strokes) { could_be_scan(strokes[..size], settings) }

  a_repeat_is_final(strokes, size)
  a_misfit_is_final(strokes, size, settings.format, layout)
  if size > 1 {
    each_start_could_be_scan(strokes, size - 1, settings, layout, number)
  }
}

proof fn a_repeat_is_final(strokes: [Stroke], size: Int) {
  require 0 <= size <= strokes.size

  claim if has_repeat(strokes[..size]) { has_repeat(strokes) }

  if size < strokes.size { a_repeat_is_final(strokes[..strokes.size - 1], size) }
}

// So could a scan that's typed over, and it has too many characters to be one as a whole.

proof fn each_start_could_be_typed_over(
  burst: [Stroke],
  start: Int,
  size: Int,
  now: Duration,
  settings: Settings,
) {
  require 0 <= start < size < burst.size
  require could_be_typed_over(burst, start, burst[burst.size - 1].at, settings)
  decreases burst.size

  claim burst[size - 1].at <= burst[size].at
  claim if not has_ended(burst[..size]) { goes_on(burst[..size], burst[size].at, settings.max_gap) }
  claim if burst[size - 1].at <= now <= burst[size].at {
    could_be_typed_over(burst[..size], start, now, settings)
  }

  before = burst[..burst.size - 1]
  last = burst[burst.size - 1]
  if size == before.size {
    it_could_before(before, last, start, now, settings)
  } else {
    it_could_before(before, last, start, before[before.size - 1].at, settings)
    each_start_could_be_typed_over(before, start, size, now, settings)
  }
}

proof fn a_persons_key_is_too_many(
  earlier: [Stroke],
  strokes: [Stroke],
  settings: Settings,
  layout: Layout,
  number: Int,
) {
  spec own = without_persons(strokes, settings.max_gap)

  require settings.format.is_tag(text_of(own, layout), number)

  claim if has_persons_key(earlier, strokes, settings.max_gap) {
    not could_be_scan(earlier + strokes, settings)
  }

  each_press_is_a_char(own, layout)
  picks_only_shorten(strokes, scanners_picks(strokes, settings.max_gap))
  if first_fit(earlier + strokes, settings) is some(other) {
    each_press_is_a_char(earlier + strokes, other)
  }
}

proof fn each_press_is_a_char(strokes: [Stroke], layout: Layout) {
  claim text_of(strokes, layout).size == strokes.count(stroke => is_char(stroke))
}

proof fn picks_only_shorten(strokes: [Stroke], picks: [Bool]) {
  spec has_skipped = any i, stroke in strokes { is_char(stroke) and picks.get(i) == false }

  claim picked(strokes, picks).count(stroke => is_char(stroke)) + Int(has_skipped)
    <= strokes.count(stroke => is_char(stroke))

  if strokes.size > 0 { picks_only_shorten(strokes[..strokes.size - 1], picks) }
}

// A held key.

// Whether the strokes press only this key, and the last is the only one that may release it.
spec fn is_held_key(strokes: [Stroke], key: Key) -> Bool {
  every i, stroke in strokes {
    stroke.key() == key and (stroke.is_press() or i == strokes.size - 1)
  }
}

// A tag has two characters before its ending. A held key's second is a repeat, and only its last
// press can be a tap.
proof fn a_held_key_is_no_tag(burst: [Stroke], key: Key, out: [Event], settings: Settings) {
  require burst.size > 0, is_held_key(burst[..burst.size - 1], key)

  claim not (could_be_scan(burst, settings) and is_whole_scan(out, burst, settings))
  claim every start in 0..burst.size { not is_typed_over_scan(out, burst, start, settings) } by {
    if out.last() is some(:scan(scan)) {
      each_press_is_a_char(without_persons(burst[start..], settings.max_gap), scan.layout)
      picks_only_shorten(burst[start..], scanners_picks(burst[start..], settings.max_gap))
    }
  }

  if out.last() is some(:scan(scan)) { each_press_is_a_char(burst, scan.layout) }
  if burst.size >= 2 { a_repeat_is_final(burst, 2) }
}
