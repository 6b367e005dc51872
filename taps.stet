// Tells a scanner's presses from a person's. A scanner taps its keys, and a person's stay down
// longer.

import ./bursts { ends_burst, is_ending }
import ./keys { Key, Stroke, key_count }

// A press is `undecided` while its key is still down, and no Enter or Tab has come since.
pub type Owner = scanner | person | undecided

// Returns whose press this is, given the strokes that have come after it. It's a tap, and so the
// scanner's, if its key's next stroke is a release that comes before the next Enter or Tab, and
// within `max_gap`. For a Shift, the time doesn't matter.
pub fn owner(press: Stroke, later: [Stroke], max_gap: Duration) -> Owner {
  claim result == owner_of(press, later, max_gap)

  for i, stroke in later {
    invariant owner_of(press, later, max_gap) == owner_of(press, later[i..], max_gap)

    if ends_burst(stroke) { return :person }
    if stroke.key() != press.key() { continue }
    is_tap = not stroke.is_press() and (press.is_shift() or stroke.at < press.at + max_gap)
    return if is_tap { :scanner } else { :person }
  }

  :undecided
}

// Remembers the taps among the strokes of a burst that have been passed on, since a tag that comes
// straight after a tap is only the tail of something longer.
pub type PassedOn {
  pub readonly max_gap: Duration,
  pub readonly is_empty: Bool,
  // When the latest tap went down.
  pub readonly last_tap: Duration?,
  // The keys that are still down, and so may yet be taps.
  is_down: [Bool; key_count],
  pressed_at: [Duration; key_count],
  pub readonly strokes: ProofOnly<List<Stroke>>,
}
  claim @is_empty == (@strokes.size == 0)
  claim @last_tap == last_tap_in(@strokes, @max_gap)
  claim every key: Key {
    down_since(@strokes, key) == if @is_down[key] { @pressed_at[key] } else { none }
  }

pub fn PassedOn.new(max_gap: Duration) -> PassedOn {
  claim result.max_gap == max_gap

  PassedOn {
    max_gap,
    is_empty: true,
    last_tap: none,
    is_down: [false; key_count],
    pressed_at: [0s; key_count],
    strokes: proof_only([]),
  }
}

pub fn PassedOn.start_burst(edit self) {
  claim @strokes.size == 0 and @max_gap == old @max_gap

  @is_empty = true
  @last_tap = none
  @is_down = [false; key_count]
  @strokes = proof_only([])
}

pub fn PassedOn.add(edit self, stroke: Stroke) {
  claim @strokes == old @strokes + [stroke] and @max_gap == old @max_gap

  if @tap_released_by(stroke.key(), [stroke]) is some(at) { @last_tap = max(at, @last_tap else at) }
  @is_down[stroke.key()] = stroke.is_press()
  @pressed_at[stroke.key()] = stroke.at
  if ends_burst(stroke) { @is_down = [false; key_count] }
  @is_empty = false
  @strokes = proof_only(@strokes + [stroke])
}

// Whether any of the strokes is a tap. `held` is the rest of the burst, which may have its release.
pub fn PassedOn.has_tap(self, held: [Stroke]) -> Bool {
  claim result == any i in 0..@strokes.size { is_tap(@strokes + held, i, @max_gap) }

  proof a_tap_is_remembered(@strokes, held, @max_gap)
  @last_tap is not none or held.any(stroke => @tap_released_by(stroke.key(), held) is not none)
}

// Whether a tap was passed on less than `max_gap` before `at`. `held` is the rest of the burst,
// which may have its release.
pub fn PassedOn.has_tap_near(self, at: Duration, held: [Stroke]) -> Bool {
  claim result == has_tap_before(@strokes + held, @strokes.size, at, @max_gap)

  proof taps_are_remembered(@strokes, held, at, @max_gap)
  (@last_tap is some(tap) and at < tap + @max_gap)
    or held.any(stroke => @tap_released_by(stroke.key(), held) is some(tap) and at < tap + @max_gap)
}

// If this key is down, and the later strokes make that a tap, returns when it went down.
fn PassedOn.tap_released_by(self, key: Key, later: [Stroke]) -> Duration? {
  claim result == tap_across(@strokes, key, later, @max_gap)

  if not @is_down[key] { return none }
  press = Stroke.press(key, @pressed_at[key])
  if owner(press, later, @max_gap) is :scanner { press.at } else { none }
}

// The claims are written in terms of these definitions, which are never compiled.

pub spec fn owner_of(press: Stroke, later: [Stroke], max_gap: Duration) -> Owner {
  claim (result is :undecided)
    == every stroke in later { stroke.key() != press.key() and not is_ending(stroke) }
  claim if result is :scanner {
    any stroke in later { stroke.key() == press.key() }
  }

  next = later.first() else return :undecided
  if is_ending(next) { return :person }
  if next.key() != press.key() { return owner_of(press, later[1..], max_gap) }
  if next.is_press() { return :person }
  if press.is_shift() or next.at < press.at + max_gap { :scanner } else { :person }
}

// Whether the stroke at `at` presses a key other than Enter or Tab, and has this owner.
pub spec fn is_owned_by(who: Owner, strokes: [Stroke], at: Int, max_gap: Duration) -> Bool {
  stroke = strokes.get(at) else return false
  stroke.is_press()
    and not is_ending(stroke)
    and owner_of(stroke, strokes[at + 1..], max_gap) == who
}

pub spec fn is_tap(strokes: [Stroke], at: Int, max_gap: Duration) -> Bool {
  is_owned_by(:scanner, strokes, at, max_gap)
}

// Whether one of the first `count` strokes is a tap, and went down less than `max_gap` before `at`.
pub spec fn has_tap_before(strokes: [Stroke], count: Int, at: Duration, max_gap: Duration) -> Bool {
  any i, stroke in strokes {
    i < count and is_tap(strokes, i, max_gap) and at < stroke.at + max_gap
  }
}

// When the key went down, if that press is undecided.
spec fn down_since(strokes: [Stroke], key: Key) -> Duration? {
  last = try strokes.last()
  if is_ending(last) { return none }
  if last.key() != key { return down_since(strokes[..strokes.size - 1], key) }
  if last.is_press() { last.at } else { none }
}

// When the key went down in `before`, if `later` makes that a tap.
spec fn tap_across(before: [Stroke], key: Key, later: [Stroke], max_gap: Duration) -> Duration? {
  at = try down_since(before, key)
  if owner_of(Stroke { byte: key, at }, later, max_gap) is :scanner { at } else { none }
}

spec fn last_tap_in(strokes: [Stroke], max_gap: Duration) -> Duration? {
  last = try strokes.last()
  before = strokes[..strokes.size - 1]
  at = tap_across(before, last.key(), [last], max_gap) else return last_tap_in(before, max_gap)
  max(at, last_tap_in(before, max_gap) else at)
}

// Once a press has an owner, no later stroke changes that.
proof fn an_owner_is_final(press: Stroke, later: [Stroke], more: [Stroke], max_gap: Duration) {
  claim owner_of(press, later + more, max_gap) == match owner_of(press, later, max_gap) {
    :undecided => owner_of(press, more, max_gap)
    else => owner_of(press, later, max_gap)
  }

  if later.size > 0 { an_owner_is_final(press, later[1..], more, max_gap) }
}

// One more stroke can only decide a press that was undecided, and makes it a tap only in time.
pub proof fn more_strokes_keep_a_tap(strokes: [Stroke], next: Stroke, max_gap: Duration) {
  spec longer = strokes + [next]

  claim every i, stroke in strokes {
    if is_owned_by(:undecided, strokes, i, max_gap) {
      if is_tap(longer, i, max_gap) {
        not next.is_press() and (stroke.is_shift() or next.at < stroke.at + max_gap)
      }
    } else {
      is_tap(longer, i, max_gap) == is_tap(strokes, i, max_gap)
        and is_owned_by(:person, longer, i, max_gap) == is_owned_by(:person, strokes, i, max_gap)
        and not is_owned_by(:undecided, longer, i, max_gap)
    }
  }

  prove every i, stroke in strokes {
    owner_of(stroke, longer[i + 1..], max_gap)
      == match owner_of(stroke, strokes[i + 1..], max_gap) {
        :undecided => owner_of(stroke, [next], max_gap)
        else => owner_of(stroke, strokes[i + 1..], max_gap)
      }
  } by {
    an_owner_is_final(stroke, strokes[i + 1..], [next], max_gap)
  }
}

pub proof fn an_ending_adds_no_tap(strokes: [Stroke], max_gap: Duration) {
  require strokes.last() is some(last) and is_ending(last)

  claim every i in 0..strokes.size - 1 {
    is_tap(strokes, i, max_gap) == is_tap(strokes[..strokes.size - 1], i, max_gap)
  }

  more_strokes_keep_a_tap(strokes[..strokes.size - 1], strokes[strokes.size - 1], max_gap)
}

proof fn taps_are_remembered(before: [Stroke], later: [Stroke], at: Duration, max_gap: Duration) {
  claim has_tap_before(before + later, before.size, at, max_gap)
    == ((last_tap_in(before, max_gap) is some(tap) and at < tap + max_gap) or any key: Key {
      tap_across(before, key, later, max_gap) is some(tap) and at < tap + max_gap
    })

  if before.last() is some(last) {
    rest = before[..before.size - 1]
    taps_are_remembered(rest, [last] + later, at, max_gap)
    prove tap_across(rest, last.key(), [last] + later, max_gap)
      == tap_across(rest, last.key(), [last], max_gap)
  }
}

proof fn a_tap_is_remembered(before: [Stroke], later: [Stroke], max_gap: Duration) {
  claim (any i in 0..before.size { is_tap(before + later, i, max_gap) })
    == (last_tap_in(before, max_gap) is not none
      or any key: Key { tap_across(before, key, later, max_gap) is not none })

  if before.last() is some(last) {
    rest = before[..before.size - 1]
    a_tap_is_remembered(rest, [last] + later, max_gap)
    prove rest + ([last] + later) == before + later
    prove tap_across(rest, last.key(), [last] + later, max_gap)
      == tap_across(rest, last.key(), [last], max_gap)
  }
}
