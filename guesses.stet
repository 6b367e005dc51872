// Finds out whether some strokes could be the start of a scan, once a person's presses are left
// out.
//
// A key that's still down may turn out either way, and few of the ways need trying. Each has a
// pivot, which is the press whose gap runs out first: the first undecided key that it takes for a
// tap, other than a Shift, or else its last tap. The later presses are all in time, so they matter
// only for what they type. Of those that are undecided, it's best to take one that the prefix
// needs, and to leave out a digit, which could only bring the check digit nearer.

part proofs/guesses

import ./bursts { ends_burst, ends_only_once, is_ending, last_press_in }
import ./keys { Key, Stroke, left_shift, right_shift }
import ./layouts { Layout, a_char_has_one_key, key_for }
import ./queue { capacity }
import ./reading { Reading, fits, is_down, text_of }
import ./scans { could_be_scan, first_fit, is_fast, max_scan_size }
import ./settings { Settings }
import ./taps { Owner, is_owned_by, is_tap, more_strokes_keep_a_tap, owner, owner_of }

// The pivot's position, and whether each Shift that's still down is taken for a tap.
type Guess { pivot: Size, takes_left_shift: Bool, takes_right_shift: Bool }

// Some strokes, and whose each press is, by its position.
type Judged { strokes: [Stroke], max_gap: Duration, owners: [Owner; capacity] }
  where strokes.size <= capacity
  claim every i, stroke in @strokes {
    if stroke.is_press() { @owners[i] == owner_of(stroke, @strokes[i + 1..], @max_gap) }
  }

// Returns the moment from which no scan could start with the first of these strokes, if no more
// come. Returns none if that's so already. They're the latest strokes of a burst.
pub fn deadline_of_taps(strokes: [Stroke], now: Duration, settings: Settings) -> Duration? {
  proved require strokes.size <= capacity

  claim could_start_scan(strokes, now, settings) == (result is not none)
  claim if result is some(deadline) {
    now < deadline and could_start_scan_until(strokes, deadline, settings)
  }

  proof a_scan_starts_with_a_fit(strokes, now, settings)
  first = try strokes.first()
  if not first.is_press() or now >= first.at + settings.max_hold { return none }
  if Reading.new().extended([first], settings.format, settings.layouts) is none { return none }
  if not is_in_order(strokes, now) { return none }

  proof pivots_are_enough(strokes, now, settings)
  judged = judge(strokes, settings.max_gap)
  var has_later_tap = false
  for pivot, stroke in reverse strokes {
    invariant has_later_tap == has_tap_from(strokes, pivot, settings.max_gap)
    invariant every i in pivot..strokes.size { not is_good_pivot(strokes, i, settings) }

    if now >= stroke.at + settings.max_gap { break }
    if not stroke.is_press() { continue }
    is_a_tap = judged.owners[pivot] is :scanner and not ends_burst(stroke)
    if not (is_a_tap and has_later_tap) and fits_with_pivot(judged, pivot, settings) {
      prove every at: Duration {
        if runs_forward(strokes, at) {
          could_start_scan(strokes, at, settings)
            == (at < first.at + settings.max_hold and at < stroke.at + settings.max_gap)
        }
      } by {
        pivots_are_enough(strokes, at, settings)
      }

      proof last_press_is_latest(strokes, pivot, now)
      return min(first.at + settings.max_hold, stroke.at + settings.max_gap)
    }

    has_later_tap = has_later_tap or is_a_tap
  }

  none
}

// Reads strokes that end with Enter or Tab, which leaves nothing to guess.
pub fn read_taps(strokes: [Stroke], settings: Settings) -> Reading? {
  require 0 < strokes.size <= capacity
  proved require is_ending(strokes[strokes.size - 1])

  spec own = without_persons(strokes, settings.max_gap)

  claim (result is not none)
    == (not is_owned_by(:person, strokes, 0, settings.max_gap)
      and is_fast(own, settings)
      and first_fit(own, settings) is not none)
  claim if result is some(reading) {
    reading.choice < settings.layouts.size
      and first_fit(own, settings) == settings.layouts[reading.choice]
      and reading.has_read(own, settings.format, settings.layouts[reading.choice])
  }

  guess = Guess { pivot: strokes.size - 1, takes_left_shift: false, takes_right_shift: false }
  prove every layout: Layout { guess.taken(strokes, strokes.size, layout, settings) == own } by {
    an_ending_leaves_no_guess(guess, strokes, layout, settings)
  }

  guess.read(judge(strokes, settings.max_gap), settings)
}

// If the clock was set back, there's no telling how long a key was down.
fn is_in_order(strokes: [Stroke], now: Duration) -> Bool {
  claim result == runs_forward(strokes, now)

  var next = now
  for stroke in reverse strokes {
    if stroke.at > next { return false }
    next = stroke.at
  }

  true
}

// Every guess needs these, and finding one can take a look at all of the later strokes.
fn judge(strokes: [Stroke], max_gap: Duration) -> Judged {
  require strokes.size <= capacity

  claim result.strokes == strokes and result.max_gap == max_gap

  var owners: [Owner; capacity] = [:undecided; capacity]
  for i, stroke in strokes {
    if stroke.is_press() { owners[i] = owner(stroke, strokes[i + 1..], max_gap) }
  }

  Judged { strokes, max_gap, owners }
}

fn fits_with_pivot(judged: Judged, pivot: Size, settings: Settings) -> Bool {
  proved require judged.max_gap == settings.max_gap

  claim result == has_guess(judged.strokes, pivot, settings)

  is_left_down = is_still_down(judged.strokes, left_shift)
  is_right_down = is_still_down(judged.strokes, right_shift)
  fits_with(judged, pivot, false, false, settings)
    or (is_left_down and fits_with(judged, pivot, true, false, settings))
    or (is_right_down and fits_with(judged, pivot, false, true, settings))
    or (is_left_down and is_right_down and fits_with(judged, pivot, true, true, settings))
}

fn fits_with(judged: Judged, pivot: Size, left: Bool, right: Bool, settings: Settings) -> Bool {
  proved require judged.max_gap == settings.max_gap

  guess = Guess { pivot, takes_left_shift: left, takes_right_shift: right }
  guess.read(judged, settings) is not none
}

fn is_still_down(strokes: [Stroke], key: Key) -> Bool {
  claim result == is_down(strokes, key)

  strokes.last_where(stroke => stroke.key() == key) is some(last) and last.is_press()
}

// Reads the guess on the first layout that it fits.
fn Guess.read(self, judged: Judged, settings: Settings) -> Reading? {
  proved require judged.max_gap == settings.max_gap

  spec strokes = judged.strokes

  claim (result is not none) == any layout in settings.layouts { @works(strokes, layout, settings) }
  claim if result is some(reading) {
    settings.layouts.get(reading.choice) is some(layout)
      and @works(strokes, layout, settings)
      and reading.has_read(@taken(strokes, strokes.size, layout, settings), settings.format, layout)
      and every i in 0..reading.choice { not @works(strokes, settings.layouts[i], settings) }
  }

  for choice in 0..settings.layouts.size {
    if @read_on(choice, judged, settings) is some(reading) { return reading }
  }

  none
}

fn Guess.read_on(self, choice: Size, judged: Judged, settings: Settings) -> Reading? {
  require choice < settings.layouts.size
  proved require judged.max_gap == settings.max_gap

  spec on = settings.layouts[choice]
  spec taken = @taken(judged.strokes, judged.strokes.size, on, settings)

  claim (result is not none) == @works(judged.strokes, on, settings)
  claim if result is some(found) {
    found.choice == choice and found.has_read(taken, settings.format, on)
  }

  layout = settings.layouts[choice]
  strokes = judged.strokes
  first = try strokes.first()
  proof a_failed_guess_is_final(self, strokes, 1, strokes.size, layout, settings)
  if not first.is_press() { return none }
  var reading = Reading.new(choice), last_tap = first.at
  for i, stroke in strokes {
    invariant reading.choice == choice
      and reading.has_read(@taken(strokes, i, layout, settings), settings.format, layout)
    invariant if i == 0 {
      last_tap == first.at
    } else {
      @works_up_to(strokes, i, layout, settings)
        and @taken(strokes, i, layout, settings).first() == first
        and last_press_in(@taken(strokes, i, layout, settings)) == last_tap
    }

    proof a_failed_guess_is_final(self, strokes, i + 1, strokes.size, layout, settings)
    next = reading.after(stroke, settings.format, layout)
    is_needed = next is not none and reading.progress.is_in_prefix(settings.format)
    prove is_needed
      == is_needed_after(@taken(strokes, i, layout, settings), stroke, layout, settings)
    is_taken = @takes(stroke, i, judged.owners[i], is_needed)
    prove is_taken == @would_take(strokes, i, is_needed, settings.max_gap)
    if is_taken {
      is_in_time =
        0s <= stroke.at - last_tap < settings.max_gap and stroke.at - first.at < settings.max_hold
      if not is_in_time { return none }
      reading = try next
      if stroke.is_press() { last_tap = stroke.at }
    } else if i == 0 or i == @pivot {
      return none
    }
  }

  reading
}

// Whether the stroke at `at` is read. `is_needed` says that it types the prefix's next character.
// A person's releases are read too, since they type nothing and change no Shift that counts.
fn Guess.takes(self, stroke: Stroke, at: Size, whose: Owner, is_needed: Bool) -> Bool {
  if not stroke.is_press() or ends_burst(stroke) { return true }
  match whose {
    :scanner => true
    :person => false
    :undecided if stroke.key() == left_shift => @takes_left_shift
    :undecided if stroke.key() == right_shift => @takes_right_shift
    :undecided => at == @pivot or (at > @pivot and is_needed)
  }
}

// The claims are written in terms of these definitions, which are never compiled.

// Whether the keys that are down could still come up in such a way that the taps are fast, begin
// with the first stroke, and type the start of a tag.
pub spec fn could_start_scan(strokes: [Stroke], now: Duration, settings: Settings) -> Bool {
  0 < strokes.size <= max_scan_size
    and runs_forward(strokes, now)
    and now < strokes[0].at + settings.max_hold
    and any picks: [Bool] {
      any layout in settings.layouts { could_be_taps(strokes, picks, now, layout, settings) }
    }
}

// Whether that's so from the last stroke up to the deadline, and no longer.
pub spec fn could_start_scan_until(
  strokes: [Stroke],
  deadline: Duration,
  settings: Settings,
) -> Bool {
  last = strokes.last() else return false
  runs_forward(strokes, last.at)
    and last.at < deadline <= strokes[0].at + settings.max_hold
    and last_press_in(strokes) is some(last_press)
    and deadline <= last_press + settings.max_gap
    and every now: Duration {
      could_start_scan(strokes, now, settings) == (last.at <= now < deadline)
    }
}

// `picks` says which of the strokes would be read as the scanner's.
pub spec fn could_be_taps(
  strokes: [Stroke],
  picks: [Bool],
  now: Duration,
  layout: Layout,
  settings: Settings,
) -> Bool {
  taps = picked(strokes, picks)
  is_possible(strokes, picks, now, settings.max_gap)
    and picks.first() == true
    and is_fast(taps, settings)
    and fits(taps, settings.format, layout)
    and last_press_in(taps) is some(last)
    and now < last + settings.max_gap
}

// Only a person's presses and undecided ones are left out. An undecided one can be picked only if
// it still has time to come up.
pub spec fn is_possible(
  strokes: [Stroke],
  picks: [Bool],
  now: Duration,
  max_gap: Duration,
) -> Bool {
  picks.size >= strokes.size and every i, stroke in strokes {
    if is_owned_by(:undecided, strokes, i, max_gap) {
      if picks[i] and not stroke.is_shift() { now < stroke.at + max_gap }
    } else {
      picks[i] == not is_owned_by(:person, strokes, i, max_gap)
    }
  }
}

pub spec fn picked(strokes: [Stroke], picks: [Bool]) -> [Stroke] {
  last = strokes.last() else return []
  before = picked(strokes[..strokes.size - 1], picks)
  if picks.get(strokes.size - 1) == true { before + [last] } else { before }
}

// Leaves out a person's presses. Their releases stay, and type nothing.
pub spec fn without_persons(strokes: [Stroke], max_gap: Duration) -> [Stroke] {
  picked(strokes, scanners_picks(strokes, max_gap))
}

pub spec fn scanners_picks(strokes: [Stroke], max_gap: Duration) -> [Bool] {
  claim result.size == strokes.size
    and every i, pick in result { pick == not is_owned_by(:person, strokes, i, max_gap) }

  range_list(0, strokes.size).map(i => not is_owned_by(:person, strokes, i, max_gap))
}

// Whether the strokes' times are in order, and none is later than `now`.
pub spec fn runs_forward(strokes: [Stroke], now: Duration) -> Bool {
  every i, stroke in strokes {
    stroke.at <= now and every j in 0..i { strokes[j].at <= stroke.at }
  }
}
