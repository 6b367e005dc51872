// Why the few guesses that the code tries are as good as all the ways that the keys could come up.

part of guesses

// What the code works out.

spec fn Guess.would_take(
  self,
  strokes: [Stroke],
  at: Int,
  is_needed: Bool,
  max_gap: Duration,
) -> Bool {
  stroke = strokes.get(at) else return false
  if not is_owned_by(:undecided, strokes, at, max_gap) {
    return not is_owned_by(:person, strokes, at, max_gap)
  }

  if stroke.key() == left_shift { return @takes_left_shift }
  if stroke.key() == right_shift { return @takes_right_shift }
  at == @pivot or (at > @pivot and is_needed)
}

spec fn is_needed_after(
  before: [Stroke],
  stroke: Stroke,
  layout: Layout,
  settings: Settings,
) -> Bool {
  fits(before + [stroke], settings.format, layout)
    and text_of(before, layout).size < settings.format.prefix.size
}

// What a guess takes of the first `size` strokes.
spec fn Guess.taken(
  self,
  strokes: [Stroke],
  size: Int,
  layout: Layout,
  settings: Settings,
) -> [Stroke] {
  decreases size

  if not 0 < size <= strokes.size { return [] }
  before = @taken(strokes, size - 1, layout, settings)
  stroke = strokes[size - 1]
  is_needed = is_needed_after(before, stroke, layout, settings)
  if @would_take(strokes, size - 1, is_needed, settings.max_gap) {
    before + [stroke]
  } else {
    before
  }
}

spec fn Guess.works_up_to(
  self,
  strokes: [Stroke],
  size: Int,
  layout: Layout,
  settings: Settings,
) -> Bool {
  taken = @taken(strokes, size, layout, settings)
  @would_take(strokes, 0, false, settings.max_gap)
    and (if @pivot < size { @would_take(strokes, @pivot, false, settings.max_gap) })
    and is_fast(taken, settings)
    and fits(taken, settings.format, layout)
}

spec fn Guess.works(self, strokes: [Stroke], layout: Layout, settings: Settings) -> Bool {
  @works_up_to(strokes, strokes.size, layout, settings)
}

spec fn has_guess(strokes: [Stroke], pivot: Size, settings: Settings) -> Bool {
  has_guess_with(strokes, pivot, false, false, settings)
    or has_guess_with(strokes, pivot, false, true, settings)
    or has_guess_with(strokes, pivot, true, false, settings)
    or has_guess_with(strokes, pivot, true, true, settings)
}

spec fn has_guess_with(
  strokes: [Stroke],
  pivot: Size,
  left: Bool,
  right: Bool,
  settings: Settings,
) -> Bool {
  guess = Guess { pivot, takes_left_shift: left, takes_right_shift: right }
  (if left { is_down(strokes, left_shift) })
    and (if right { is_down(strokes, right_shift) })
    and any layout in settings.layouts { guess.works(strokes, layout, settings) }
}

spec fn has_tap_from(strokes: [Stroke], from: Int, max_gap: Duration) -> Bool {
  any i in from..strokes.size { is_tap(strokes, i, max_gap) }
}

spec fn is_good_pivot(strokes: [Stroke], pivot: Int, settings: Settings) -> Bool {
  0 <= pivot < strokes.size <= max_scan_size
    and strokes[pivot].is_press()
    and not (is_tap(strokes, pivot, settings.max_gap)
      and has_tap_from(strokes, pivot + 1, settings.max_gap))
    and has_guess(strokes, pivot, settings)
}

proof fn a_last_press_is_down(strokes: [Stroke], key: Key) {
  claim is_down(strokes, key) == any i, stroke in strokes {
    stroke.key() == key
      and stroke.is_press()
      and every j in i + 1..strokes.size { strokes[j].key() != key }
  }

  if strokes.size > 0 { a_last_press_is_down(strokes[..strokes.size - 1], key) }
}

proof fn a_failed_guess_is_final(
  guess: Guess,
  strokes: [Stroke],
  size: Int,
  later: Int,
  layout: Layout,
  settings: Settings,
) {
  require 0 < size <= later <= strokes.size
  decreases later

  claim if guess.works_up_to(strokes, later, layout, settings) {
    guess.works_up_to(strokes, size, layout, settings)
  }

  if size < later {
    a_failed_guess_is_final(guess, strokes, size, later - 1, layout, settings)
    the_first_stroke_leads(guess, strokes, later - 1, layout, settings)
  }
}

proof fn the_first_stroke_leads(
  guess: Guess,
  strokes: [Stroke],
  size: Int,
  layout: Layout,
  settings: Settings,
) {
  require 0 < size <= strokes.size
  decreases size

  claim if guess.would_take(strokes, 0, false, settings.max_gap) {
    guess.taken(strokes, size, layout, settings).first() == strokes[0]
  }

  if size > 1 {
    the_first_stroke_leads(guess, strokes, size - 1, layout, settings)
  }
}

// A guess is one of the ways.

spec fn Guess.picks(self, strokes: [Stroke], layout: Layout, settings: Settings) -> [Bool] {
  claim result.size == strokes.size
    and every i, pick in result { pick == @takes_at(strokes, i, layout, settings) }

  range_list(0, strokes.size).map(i => @takes_at(strokes, i, layout, settings))
}

spec fn Guess.takes_at(
  self,
  strokes: [Stroke],
  at: Int,
  layout: Layout,
  settings: Settings,
) -> Bool {
  stroke = strokes.get(at) else return false
  is_needed = is_needed_after(@taken(strokes, at, layout, settings), stroke, layout, settings)
  @would_take(strokes, at, is_needed, settings.max_gap)
}

proof fn takes_what_is_picked(
  guess: Guess,
  strokes: [Stroke],
  picks: [Bool],
  size: Int,
  layout: Layout,
  settings: Settings,
) {
  require 0 <= size <= strokes.size, picks.size >= strokes.size
  require every i in 0..size { picks[i] == guess.takes_at(strokes, i, layout, settings) }
  decreases size

  claim guess.taken(strokes, size, layout, settings) == picked(strokes[..size], picks)

  if size > 0 {
    takes_what_is_picked(guess, strokes, picks, size - 1, layout, settings)
  }
}

proof fn an_ending_leaves_no_guess(
  guess: Guess,
  strokes: [Stroke],
  layout: Layout,
  settings: Settings,
) {
  require strokes.size > 0 and is_ending(strokes[strokes.size - 1])

  claim guess.taken(strokes, strokes.size, layout, settings)
    == without_persons(strokes, settings.max_gap)

  takes_what_is_picked(
    guess,
    strokes,
    scanners_picks(strokes, settings.max_gap),
    strokes.size,
    layout,
    settings,
  )
}

// Where the last press that's picked is, among the first `size` strokes, or -1.
spec fn last_pick(strokes: [Stroke], picks: [Bool], size: Int) -> Int {
  require 0 <= size <= strokes.size, picks.size >= strokes.size
  decreases size

  claim -1 <= result < size
  claim if result >= 0 { picks[result] and strokes[result].is_press() }
  claim every i in result + 1..size { not (picks[i] and strokes[i].is_press()) }

  if size == 0 or (picks[size - 1] and strokes[size - 1].is_press()) { return size - 1 }
  last_pick(strokes, picks, size - 1)
}

proof fn last_pick_is_last_press(strokes: [Stroke], picks: [Bool], size: Int) {
  require 0 <= size <= strokes.size, picks.size >= strokes.size
  decreases size

  claim last_press_in(picked(strokes[..size], picks))
    == strokes.get(last_pick(strokes, picks, size))?.at

  if size > 0 { last_pick_is_last_press(strokes, picks, size - 1) }
}

proof fn a_guess_is_possible(
  guess: Guess,
  strokes: [Stroke],
  now: Duration,
  layout: Layout,
  settings: Settings,
) {
  require guess.pivot < strokes.size <= max_scan_size, strokes[guess.pivot].is_press()
  require runs_forward(strokes, now), now < strokes[guess.pivot].at + settings.max_gap
  require guess.works(strokes, layout, settings)

  claim any picks: [Bool] { could_be_taps(strokes, picks, now, layout, settings) }

  picks = guess.picks(strokes, layout, settings)
  takes_what_is_picked(guess, strokes, picks, strokes.size, layout, settings)
  last_pick_is_last_press(strokes, picks, strokes.size)
}

// Each way is matched by a guess.

// Whether the guess has the same Shifts and pivot as the picks.
spec fn Guess.follows(self, strokes: [Stroke], picks: [Bool], max_gap: Duration) -> Bool {
  @pivot < strokes.size <= picks.size
    and picks[@pivot]
    and strokes[@pivot].is_press()
    and every i, stroke in strokes {
      if i <= @pivot or stroke.is_shift() or not is_owned_by(:undecided, strokes, i, max_gap) {
        picks[i] == @would_take(strokes, i, false, max_gap)
      }
    }
}

proof fn picks_fail_for_good(
  strokes: [Stroke],
  picks: [Bool],
  size: Int,
  later: Int,
  layout: Layout,
  settings: Settings,
) {
  require 0 < size <= later <= strokes.size, picks.first() == true
  decreases later

  spec start = picked(strokes[..size], picks)
  spec whole = picked(strokes[..later], picks)

  claim whole.first() == strokes[0]
  claim if is_fast(whole, settings) { is_fast(start, settings) }
  claim if fits(whole, settings.format, layout) { fits(start, settings.format, layout) }

  if later > 1 {
    picks_fail_for_good(strokes, picks, min(size, later - 1), later - 1, layout, settings)
  }
}

// After its pivot, a guess can't be too slow.
proof fn a_guess_stays_fast(
  guess: Guess,
  strokes: [Stroke],
  size: Int,
  now: Duration,
  layout: Layout,
  settings: Settings,
) {
  require guess.pivot < size <= strokes.size, strokes[guess.pivot].is_press()
  require guess.works_up_to(strokes, guess.pivot + 1, layout, settings)
  require runs_forward(strokes, now), now < strokes[guess.pivot].at + settings.max_gap
  require now < strokes[0].at + settings.max_hold
  decreases size

  spec taken = guess.taken(strokes, size, layout, settings)

  claim is_fast(taken, settings)
  claim last_press_in(taken) is some(at) and strokes[guess.pivot].at <= at <= strokes[size - 1].at

  if size > guess.pivot + 1 {
    a_guess_stays_fast(guess, strokes, size - 1, now, layout, settings)
    the_first_stroke_leads(guess, strokes, size - 1, layout, settings)
  }
}

// Whether the guess types a start of the tag that will accept whatever the picks' text does. It's
// the same text, or it has fewer digits, or the picks passed over a key that the prefix needs and
// that isn't pressed again.
spec fn is_as_good(
  guessed: [Char],
  text: [Char],
  later: [Stroke],
  layout: Layout,
  settings: Settings,
) -> Bool {
  prefix = settings.format.prefix
  guessed == text
    or (prefix.size <= guessed.size < text.size and every stroke in later { not is_ending(stroke) })
    or (text.size < prefix.size and every stroke in later {
      key_for(layout, Char(prefix[text.size]).lower_ascii()) != stroke.key()
    })
}

proof fn a_guess_keeps_up(
  guess: Guess,
  strokes: [Stroke],
  picks: [Bool],
  size: Int,
  layout: Layout,
  settings: Settings,
) {
  require guess.follows(strokes, picks, settings.max_gap), guess.pivot < size <= strokes.size
  require picks.first() == true, fits(picked(strokes, picks), settings.format, layout)
  decreases size

  spec taken = guess.taken(strokes, size, layout, settings)
  spec taps = picked(strokes[..size], picks)

  claim fits(taken, settings.format, layout)
  claim has_same_shifts(taken, taps)
  claim is_as_good(text_of(taken, layout), text_of(taps, layout), strokes[size..], layout, settings)

  picks_fail_for_good(strokes, picks, size, strokes.size, layout, settings)
  if size == guess.pivot + 1 {
    takes_what_is_picked(guess, strokes, picks, size, layout, settings)
  } else {
    a_guess_keeps_up(guess, strokes, picks, size - 1, layout, settings)
    a_step_keeps_up(
      guess.taken(strokes, size - 1, layout, settings),
      picked(strokes[..size - 1], picks),
      strokes[size - 1],
      strokes[size..],
      guess.takes_at(strokes, size - 1, layout, settings),
      picks[size - 1],
      layout,
      settings,
    )
  }
}

spec fn has_same_shifts(one: [Stroke], other: [Stroke]) -> Bool {
  is_down(one, left_shift) == is_down(other, left_shift)
    and is_down(one, right_shift) == is_down(other, right_shift)
}

proof fn a_step_keeps_up(
  taken: [Stroke],
  taps: [Stroke],
  stroke: Stroke,
  later: [Stroke],
  is_taken: Bool,
  is_picked: Bool,
  layout: Layout,
  settings: Settings,
) {
  spec next_taken = if is_taken { taken + [stroke] } else { taken }
  spec next_taps = if is_picked { taps + [stroke] } else { taps }

  require fits(taken, settings.format, layout), fits(next_taps, settings.format, layout)
  require has_same_shifts(taken, taps)
  require is_as_good(
    text_of(taken, layout),
    text_of(taps, layout),
    [stroke] + later,
    layout,
    settings,
  )
  require if is_taken != is_picked {
    stroke.is_press()
      and not stroke.is_shift()
      and not is_ending(stroke)
      and is_taken == is_needed_after(taken, stroke, layout, settings)
      and every other in later { other.key() != stroke.key() and not is_ending(other) }
  }

  claim fits(next_taken, settings.format, layout)
  claim has_same_shifts(next_taken, next_taps)
  claim is_as_good(text_of(next_taken, layout), text_of(next_taps, layout), later, layout, settings)

  prove ([stroke] + later)[0] == stroke
  prove every i, other in later { ([stroke] + later)[i + 1] == other }
  if stroke.is_press() and not stroke.is_shift() {
    is_shifted = is_down(taps, left_shift) or is_down(taps, right_shift)
    a_char_has_one_key(layout, stroke.key(), is_shifted)
    char = layout.char(stroke.key(), is_shifted) else '\u{fffd}'
    prove text_of(taken + [stroke], layout) == text_of(taken, layout) + [char]
    prove text_of(taps + [stroke], layout) == text_of(taps, layout) + [char]
    prove (text_of(taps, layout) + [char])[text_of(taps, layout).size] == char
    prove (text_of(taken, layout) + [char])[text_of(taken, layout).size] == char
  } else {
    prove text_of(taken + [stroke], layout) == text_of(taken, layout)
    prove text_of(taps + [stroke], layout) == text_of(taps, layout)
  }
}

spec fn picks_shift(strokes: [Stroke], picks: [Bool], shift: Key, max_gap: Duration) -> Bool {
  any i, stroke in strokes {
    stroke.key() == shift and is_owned_by(:undecided, strokes, i, max_gap) and picks.get(i) == true
  }
}

proof fn an_undecided_press_is_its_keys_last(strokes: [Stroke], max_gap: Duration) {
  claim every i, stroke in strokes {
    if is_owned_by(:undecided, strokes, i, max_gap) {
      every j in i + 1..strokes.size { strokes[j].key() != stroke.key() }
    }
  }
}

proof fn a_way_has_a_pivot(
  strokes: [Stroke],
  picks: [Bool],
  now: Duration,
  layout: Layout,
  settings: Settings,
) {
  require strokes.size <= max_scan_size,
    settings.layouts.has(layout),
    could_be_taps(strokes, picks, now, layout, settings)
  require runs_forward(strokes, now), now < strokes[0].at + settings.max_hold

  claim any pivot, stroke in strokes {
    is_good_pivot(strokes, pivot, settings) and now < stroke.at + settings.max_gap
  }

  max_gap = settings.max_gap
  last_pick_is_last_press(strokes, picks, strokes.size)
  an_undecided_press_is_its_keys_last(strokes, max_gap)
  pivot = first_open_pick(strokes, picks, 0, max_gap) else last_pick(strokes, picks, strokes.size)
  a_last_press_is_down(strokes, left_shift)
  a_last_press_is_down(strokes, right_shift)
  left = picks_shift(strokes, picks, left_shift, max_gap)
  right = picks_shift(strokes, picks, right_shift, max_gap)
  guess = Guess { pivot, takes_left_shift: left, takes_right_shift: right }
  a_followed_guess_works(guess, strokes, picks, now, layout, settings)
}

// Where the first undecided key other than a Shift is picked, at `from` or later.
spec fn first_open_pick(strokes: [Stroke], picks: [Bool], from: Int, max_gap: Duration) -> Int? {
  require 0 <= from <= strokes.size, picks.size >= strokes.size
  decreases strokes.size - from

  claim if result is some(at) {
    from <= at < strokes.size and is_open_pick(strokes, picks, at, max_gap)
  }

  claim every i in from..(result else strokes.size) { not is_open_pick(strokes, picks, i, max_gap) }

  if from == strokes.size { return none }
  if is_open_pick(strokes, picks, from, max_gap) {
    from
  } else {
    first_open_pick(strokes, picks, from + 1, max_gap)
  }
}

spec fn is_open_pick(strokes: [Stroke], picks: [Bool], at: Int, max_gap: Duration) -> Bool {
  is_owned_by(:undecided, strokes, at, max_gap)
    and not strokes[at].is_shift()
    and picks.get(at) == true
}

proof fn a_followed_guess_works(
  guess: Guess,
  strokes: [Stroke],
  picks: [Bool],
  now: Duration,
  layout: Layout,
  settings: Settings,
) {
  require guess.follows(strokes, picks, settings.max_gap), picks.first() == true
  require is_fast(picked(strokes, picks), settings),
    fits(picked(strokes, picks), settings.format, layout)
  require runs_forward(strokes, now), now < strokes[guess.pivot].at + settings.max_gap
  require now < strokes[0].at + settings.max_hold

  claim guess.works(strokes, layout, settings)

  picks_fail_for_good(strokes, picks, guess.pivot + 1, strokes.size, layout, settings)
  takes_what_is_picked(guess, strokes, picks, guess.pivot + 1, layout, settings)
  a_guess_stays_fast(guess, strokes, strokes.size, now, layout, settings)
  a_guess_keeps_up(guess, strokes, picks, strokes.size, layout, settings)
}

proof fn a_good_pivot_is_a_way(
  strokes: [Stroke],
  pivot: Size,
  left: Bool,
  right: Bool,
  now: Duration,
  settings: Settings,
) {
  require pivot < strokes.size <= max_scan_size, strokes[pivot].is_press()
  require runs_forward(strokes, now), now < strokes[pivot].at + settings.max_gap
  require now < strokes[0].at + settings.max_hold

  claim if has_guess_with(strokes, pivot, left, right, settings) {
    could_start_scan(strokes, now, settings)
  }

  guess = Guess { pivot, takes_left_shift: left, takes_right_shift: right }
  prove every layout in settings.layouts {
    if guess.works(strokes, layout, settings) { could_start_scan(strokes, now, settings) }
  } by {
    a_guess_is_possible(guess, strokes, now, layout, settings)
  }
}

proof fn pivots_are_enough(strokes: [Stroke], now: Duration, settings: Settings) {
  require 0 < strokes.size <= max_scan_size, runs_forward(strokes, now)

  spec has_pivot = any pivot, stroke in strokes {
    is_good_pivot(strokes, pivot, settings) and now < stroke.at + settings.max_gap
  }

  claim could_start_scan(strokes, now, settings)
    == (now < strokes[0].at + settings.max_hold and has_pivot)

  if now < strokes[0].at + settings.max_hold {
    prove every picks: [Bool] {
      every layout in settings.layouts {
        if could_be_taps(strokes, picks, now, layout, settings) { has_pivot }
      }
    } by {
      a_way_has_a_pivot(strokes, picks, now, layout, settings)
    }

    prove every pivot, stroke in strokes {
      if is_good_pivot(strokes, pivot, settings) and now < stroke.at + settings.max_gap {
        could_start_scan(strokes, now, settings)
      }
    } by {
      a_good_pivot_is_a_way(strokes, pivot, false, false, now, settings)
      a_good_pivot_is_a_way(strokes, pivot, false, true, now, settings)
      a_good_pivot_is_a_way(strokes, pivot, true, false, now, settings)
      a_good_pivot_is_a_way(strokes, pivot, true, true, now, settings)
    }
  }
}

pub proof fn a_scan_starts_with_a_fit(strokes: [Stroke], now: Duration, settings: Settings) {
  claim if could_start_scan(strokes, now, settings) { could_be_scan([strokes[0]], settings) }

  if strokes.size > 0 {
    prove every picks: [Bool] {
      every layout in settings.layouts {
        if could_be_taps(strokes, picks, now, layout, settings) {
          could_be_scan([strokes[0]], settings)
        }
      }
    } by {
      picks_fail_for_good(strokes, picks, 1, strokes.size, layout, settings)
    }
  }
}

pub proof fn last_press_is_latest(strokes: [Stroke], at: Int, now: Duration) {
  require 0 <= at < strokes.size, strokes[at].is_press(), runs_forward(strokes, now)

  claim last_press_in(strokes) is some(last) and strokes[at].at <= last <= now

  if not strokes[strokes.size - 1].is_press() {
    last_press_is_latest(strokes[..strokes.size - 1], at, now)
  }
}

// What callers need to know of a start.

pub proof fn a_start_is_recent(strokes: [Stroke], now: Duration, settings: Settings) {
  claim if could_start_scan(strokes, now, settings) {
    last_press_in(strokes) is some(last) and now < last + settings.max_gap
  }

  if could_start_scan(strokes, now, settings) {
    pivots_are_enough(strokes, now, settings)
    prove every pivot, stroke in strokes {
      if stroke.is_press() { last_press_in(strokes) is some(last) and stroke.at <= last }
    }
  }
}

pub proof fn a_start_was_one_before(
  strokes: [Stroke],
  next: Stroke,
  now: Duration,
  settings: Settings,
) {
  require strokes.size > 0, could_start_scan(strokes + [next], next.at, settings)

  spec was_one = (if strokes[strokes.size - 1].at <= now <= next.at {
    could_start_scan(strokes, now, settings)
  })
    and last_press_in(strokes) is some(last)
    and last <= next.at < last + settings.max_gap

  claim strokes[strokes.size - 1].at <= next.at
  claim was_one

  prove every picks: [Bool] {
    every layout in settings.layouts {
      if could_be_taps(strokes + [next], picks, next.at, layout, settings) { was_one }
    }
  } by {
    picks_held_before(strokes, next, picks, min(now, next.at), layout, settings)
  }
}

proof fn picks_held_before(
  strokes: [Stroke],
  next: Stroke,
  picks: [Bool],
  now: Duration,
  layout: Layout,
  settings: Settings,
) {
  require strokes.size > 0, could_be_taps(strokes + [next], picks, next.at, layout, settings)
  require runs_forward(strokes, next.at), now <= next.at < strokes[0].at + settings.max_hold

  claim could_be_taps(strokes, picks, now, layout, settings)
  claim last_press_in(strokes) is some(last) and last <= next.at < last + settings.max_gap

  longer = strokes + [next]
  picks_fail_for_good(longer, picks, strokes.size, longer.size, layout, settings)
  more_strokes_keep_a_tap(strokes, next, settings.max_gap)
  prove is_possible(strokes, picks, now, settings.max_gap)
  last_pick_is_last_press(strokes, picks, strokes.size)
  last_press_is_latest(strokes, last_pick(strokes, picks, strokes.size), next.at)
}

proof fn same_picks(strokes: [Stroke], picks: [Bool], others: [Bool]) {
  require every i in 0..strokes.size { picks.get(i) == others.get(i) }

  claim picked(strokes, picks) == picked(strokes, others)

  if strokes.size > 0 { same_picks(strokes[..strokes.size - 1], picks, others) }
}

pub proof fn an_ended_start_is_a_scan(strokes: [Stroke], now: Duration, settings: Settings) {
  require could_start_scan(strokes, now, settings),
    is_ending(strokes[strokes.size - 1]),
    ends_only_once(strokes)

  spec own = without_persons(strokes, settings.max_gap)
  spec is_scan = not is_owned_by(:person, strokes, 0, settings.max_gap)
    and is_fast(own, settings)
    and first_fit(own, settings) is not none

  claim is_scan and is_tap(strokes, 0, settings.max_gap)
  claim own.last() == strokes[strokes.size - 1]

  a_scan_starts_with_a_fit(strokes, now, settings)
  prove every picks: [Bool] {
    every layout in settings.layouts {
      if could_be_taps(strokes, picks, now, layout, settings) { is_scan }
    }
  } by {
    same_picks(strokes, picks, scanners_picks(strokes, settings.max_gap))
  }
}

pub proof fn a_scan_is_a_start(strokes: [Stroke], settings: Settings) {
  spec own = without_persons(strokes, settings.max_gap)

  require 0 < strokes.size <= max_scan_size, is_ending(strokes[strokes.size - 1])
  require is_tap(strokes, 0, settings.max_gap)
  require is_fast(own, settings), first_fit(own, settings) is not none
  require runs_forward(strokes, strokes[strokes.size - 1].at)
  require strokes[strokes.size - 1].at < strokes[0].at + settings.max_hold

  claim could_start_scan(strokes, strokes[strokes.size - 1].at, settings)
}

// Each of a scan's taps but the first has another within a gap before it.
pub proof fn a_later_tap_follows_one(strokes: [Stroke], at: Int, settings: Settings) {
  require 0 < at < strokes.size, is_ending(strokes[strokes.size - 1]), ends_only_once(strokes)
  require is_tap(strokes, 0, settings.max_gap), is_tap(strokes, at, settings.max_gap)
  require is_fast(without_persons(strokes, settings.max_gap), settings)

  claim any i in 0..at {
    is_tap(strokes, i, settings.max_gap) and strokes[at].at - strokes[i].at < settings.max_gap
  }

  picks = scanners_picks(strokes, settings.max_gap)
  picks_fail_for_good(strokes, picks, at + 1, strokes.size, :us, settings)
  last_pick_is_last_press(strokes, picks, at)
}
