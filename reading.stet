// Reads a burst of keystrokes as a tag, and finds a layout on which it is one.

import ./bursts { has_ended, is_ending }
import ./keys { Key, Stroke, left_shift, right_shift }
import ./layouts { Layout }
import ./tags { Format, Progress }

// The start of a tag, as read on the layout at `choice` in the list of those to try. Only a Shift
// that went down in the burst counts, since a person may be leaning on one as the scanner fires.
pub type Reading {
  pub readonly choice: Size,
  pub readonly progress: Progress,
  is_left_shift_down: Bool,
  is_right_shift_down: Bool,
}

pub fn Reading.new(choice: Size = 0) -> Reading {
  Reading {
    choice,
    progress: Progress.new(),
    is_left_shift_down: false,
    is_right_shift_down: false,
  }
}

// Takes in the last stroke of `burst`, having read the ones before it. If that doesn't fit the
// layout, it reads the burst again on the later ones. A layout that has failed once can't recover,
// so a stroke is read at most once on each. Returns none if no layout is left.
pub fn Reading.extended(self, burst: [Stroke], format: Format, layouts: [Layout]) -> Reading? {
  require burst.size > 0, @choice < layouts.size

  claim if result is some(next) { next.choice < layouts.size }
  claim if @has_read(burst[..burst.size - 1], format, layouts[@choice]) and result is some(next) {
    next.has_read(burst, format, layouts[next.choice])
  }

  // No layout is passed over while the burst could be a tag on it.
  claim if @has_read(burst[..burst.size - 1], format, layouts[@choice])
      and fits_none(burst[..burst.size - 1], format, layouts[..@choice]) {
    fits_none(burst, format, layouts[..(result?.choice else layouts.size)])
  }

  prove burst == burst[..burst.size - 1] + [burst[burst.size - 1]]
  prove every layout in layouts {
    if fits(burst, format, layout) { fits(burst[..burst.size - 1], format, layout) }
  }

  if @after(burst[burst.size - 1], format, layouts[@choice]) is some(next) { return next }
  read_on_first_fit(burst, format, layouts, from: @choice + 1)
}

// Reads the whole burst on the first layout that it fits, of those at `from` or later.
pub fn read_on_first_fit(
  burst: [Stroke],
  format: Format,
  layouts: [Layout],
  from: Size = 0,
) -> Reading? {
  for choice in from..layouts.size {
    if read_all(burst, format, layouts[choice], choice) is some(reading) { return reading }
  }

  none
}

fn read_all(burst: [Stroke], format: Format, layout: Layout, choice: Size) -> Reading? {
  claim (result is not none) == fits(burst, format, layout)
  claim if result is some(found) {
    found.choice == choice and found.has_read(burst, format, layout)
  }

  var reading = Reading.new(choice)
  for at, stroke in burst {
    invariant reading.choice == choice and reading.has_read(burst[..at], format, layout)

    proof a_misfit_is_final(burst, at + 1, format, layout)
    reading = try reading.after(stroke, format, layout)
  }

  reading
}

pub fn Reading.after(self, stroke: Stroke, format: Format, layout: Layout) -> Reading? {
  claim every before: [Stroke] {
    if @has_read(before, format, layout) and result is some(next) {
      next.has_read(before + [stroke], format, layout)
    }
  }

  claim every before: [Stroke] {
    if @has_read(before, format, layout) {
      (result is not none) == fits(before + [stroke], format, layout)
    }
  }

  if stroke.key() == left_shift {
    Reading { ..self, is_left_shift_down: stroke.is_press() }
  } else if stroke.key() == right_shift {
    Reading { ..self, is_right_shift_down: stroke.is_press() }
  } else if stroke.is_press() {
    char = try layout.char(stroke.key(), @is_left_shift_down or @is_right_shift_down)
    Reading { ..self, progress: try @progress.after(char, format) }
  } else {
    self
  }
}

// The claims are written in terms of these definitions, which are never compiled.

// What the strokes type on a layout. A key with no character gives one that no tag has.
pub spec fn text_of(strokes: [Stroke], layout: Layout) -> [Char] {
  last = strokes.last() else return []
  before = strokes[..strokes.size - 1]
  if not last.is_press() or last.key() == left_shift or last.key() == right_shift {
    return text_of(before, layout)
  }

  is_shifted = is_down(before, left_shift) or is_down(before, right_shift)
  text_of(before, layout) + [layout.char(last.key(), is_shifted) else '�']
}

// Whether the strokes type the start of a tag on this layout.
pub spec fn fits(strokes: [Stroke], format: Format, layout: Layout) -> Bool {
  format.is_start_of_tag(text_of(strokes, layout))
}

pub spec fn fits_none(strokes: [Stroke], format: Format, layouts: [Layout]) -> Bool {
  every layout in layouts { not fits(strokes, format, layout) }
}

// If the first `size` strokes don't fit a layout, no more strokes can mend that.
pub proof fn a_misfit_is_final(strokes: [Stroke], size: Int, format: Format, layout: Layout) {
  require 0 <= size <= strokes.size

  claim if fits(strokes, format, layout) { fits(strokes[..size], format, layout) }

  if size < strokes.size {
    a_misfit_is_final(strokes[..strokes.size - 1], size, format, layout)
  }
}

// A reading that has fitted as far as Enter or Tab is a whole tag.
pub proof fn an_ending_completes(
  reading: Reading,
  strokes: [Stroke],
  format: Format,
  layout: Layout,
) {
  require has_ended(strokes), reading.has_read(strokes, format, layout)

  claim reading.progress.is_complete
    and format.is_tag(text_of(strokes, layout), reading.progress.number)
}

// Only an ending key types a tag's last character.
pub proof fn only_an_ending_types_one(strokes: [Stroke], layout: Layout) {
  require every stroke in strokes { not is_ending(stroke) }

  claim every char in text_of(strokes, layout) { char is not '\n' | '\t' }

  if strokes.size > 0 {
    only_an_ending_types_one(strokes[..strokes.size - 1], layout)
  }
}

// Trying another layout can't turn one ski's tag into another's.
pub proof fn layouts_agree_on_the_number(
  strokes: [Stroke],
  format: Format,
  a: Layout,
  b: Layout,
  number: Int,
  other: Int,
) {
  require format.is_tag(text_of(strokes, a), number), format.is_tag(text_of(strokes, b), other)

  claim number == other

  layouts_agree_on_digits(strokes, a, b)
}

proof fn layouts_agree_on_digits(strokes: [Stroke], a: Layout, b: Layout) {
  claim text_of(strokes, a).size == text_of(strokes, b).size
    and every i, char in text_of(strokes, a) {
      if char is '0'..='9' and text_of(strokes, b)[i] is '0'..='9' {
        char == text_of(strokes, b)[i]
      }
    }

  if strokes.size > 0 { layouts_agree_on_digits(strokes[..strokes.size - 1], a, b) }
}

pub spec fn is_down(strokes: [Stroke], key: Key) -> Bool {
  last = strokes.last() else return false
  if last.key() == key { last.is_press() } else { is_down(strokes[..strokes.size - 1], key) }
}

pub spec fn Reading.has_read(self, strokes: [Stroke], format: Format, layout: Layout) -> Bool {
  @progress.has_read(text_of(strokes, layout), format)
    and @is_left_shift_down == is_down(strokes, left_shift)
    and @is_right_shift_down == is_down(strokes, right_shift)
}
