// Finds out whether some strokes could be the start of a scan, once a person's presses are left
// out.
//
// A key that's still down may turn out either way, and few of the ways need trying. Each has a
// pivot, which is the press whose gap runs out first: the first undecided key that it takes for a
// tap, other than a Shift, or else its last tap. The later presses are all in time, so they matter
// only for what they type. Of those that are undecided, it's best to take one that the prefix
// needs, and to leave out a digit, which could only bring the check digit nearer.

import ./keys { Key, Stroke, left_shift, right_shift }
import ./reading { Reading }
import ./taps { ends_burst, owner }
import ./wedge { Settings }

// The pivot's position, and whether each Shift that's still down is taken for a tap.
type Guess { pivot: Size, takes_left_shift: Bool, takes_right_shift: Bool }

// Returns the moment from which no scan could start with the first of these strokes, if no more
// come. Returns none if that's so already. They're the latest strokes of a burst.
pub fn deadline_of_taps(strokes: [Stroke], now: Duration, settings: Settings) -> Duration? {
  first = try strokes.first()
  if not first.is_press() or now >= first.at + settings.max_hold { return none }
  if not is_in_order(strokes, now) { return none }

  var has_later_tap = false
  for pivot, stroke in reverse strokes {
    if now >= stroke.at + settings.max_gap { break }
    if not stroke.is_press() { continue }
    is_tap = owner(stroke, strokes[pivot + 1..], settings.max_gap) is :scanner
    if not (is_tap and has_later_tap) and fits_with_pivot(strokes, pivot, settings) {
      return min(first.at + settings.max_hold, stroke.at + settings.max_gap)
    }

    has_later_tap = has_later_tap or is_tap
  }

  none
}

// Reads strokes that end with Enter or Tab, which leaves nothing to guess.
pub fn read_taps(strokes: [Stroke], settings: Settings) -> Reading? {
  require strokes.size > 0

  guess = Guess { pivot: strokes.size - 1, takes_left_shift: false, takes_right_shift: false }
  guess.read(strokes, settings)
}

// If the clock was set back, there's no telling how long a key was down.
fn is_in_order(strokes: [Stroke], now: Duration) -> Bool {
  var next = now
  for stroke in reverse strokes {
    if stroke.at > next { return false }
    next = stroke.at
  }

  true
}

fn fits_with_pivot(strokes: [Stroke], pivot: Size, settings: Settings) -> Bool {
  is_left_down = is_still_down(strokes, left_shift)
  is_right_down = is_still_down(strokes, right_shift)
  for takes_left_shift in [false, true] {
    if takes_left_shift and not is_left_down { continue }
    for takes_right_shift in [false, true] {
      if takes_right_shift and not is_right_down { continue }
      guess = Guess { pivot, takes_left_shift, takes_right_shift }
      if guess.read(strokes, settings) is not none { return true }
    }
  }

  false
}

fn is_still_down(strokes: [Stroke], key: Key) -> Bool {
  strokes.last_where(stroke => stroke.key() == key) is some(last) and last.is_press()
}

// Reads the guess on the first layout that it fits.
fn Guess.read(self, strokes: [Stroke], settings: Settings) -> Reading? {
  for choice in 0..settings.layouts.size {
    if @read_on(choice, strokes, settings) is some(reading) { return reading }
  }

  none
}

fn Guess.read_on(self, choice: Size, strokes: [Stroke], settings: Settings) -> Reading? {
  require choice < settings.layouts.size

  var reading = Reading.new(choice), last_tap = (try strokes.first()).at
  for i, stroke in strokes {
    if stroke.at >= last_tap + settings.max_gap { return none }
    next = reading.after(stroke, settings.format, settings.layouts[choice])
    is_needed = next is not none and reading.progress.is_in_prefix(settings.format)
    if @takes(strokes, i, is_needed, settings.max_gap) {
      reading = try next
      if stroke.is_press() { last_tap = stroke.at }
    } else if i == 0 or i == @pivot {
      return none
    }
  }

  reading
}

// Whether the stroke at `at` is read. `is_needed` says that it types the prefix's next character.
// A person's releases are read too, since they type nothing and change no Shift that counts.
fn Guess.takes(self, strokes: [Stroke], at: Size, is_needed: Bool, max_gap: Duration) -> Bool {
  require at < strokes.size

  stroke = strokes[at]
  if not stroke.is_press() or ends_burst(stroke) { return true }
  match owner(stroke, strokes[at + 1..], max_gap) {
    :scanner => true
    :person => false
    :undecided if stroke.key() == left_shift => @takes_left_shift
    :undecided if stroke.key() == right_shift => @takes_right_shift
    :undecided => at == @pivot or (at > @pivot and is_needed)
  }
}
