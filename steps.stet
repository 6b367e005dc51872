// What a Filter does at each of its public calls.

part of wedge

// A function that lends its buffer can't have claims, so these four do the work and have them.

fn Filter.on_stroke(edit self, stroke: Stroke) {
  spec strokes = old @held() + [stroke]

  // No stroke is lost, doubled or moved.
  claim comes_out_in_order(strokes, @queue.events(), @held())

  // A press is kept from the application only by a scan, or as the Enter that comes straight after.
  claim if @has_scanned() {
    @held().is_empty()
  } else if (old self).is_scans_extra_enter(stroke) {
    @queue.events().last() == :swallowed(stroke)
      and types_every_press(@queue.events()[..@queue.events().size - 1])
      and @held().is_empty()
  } else {
    types_every_press(@queue.events())
  }

  // A scan is a whole burst, and never the tail of a longer one. Only if that's no scan, and with
  // typing, may it be a whole burst of taps.
  claim @burst == burst_with(old @burst, stroke, @settings.max_gap)
  claim if @has_scanned() {
    if strokes == @burst and could_be_scan(@burst, @settings) {
      is_whole_scan(@queue.events(), @burst, @settings)
    } else {
      any start in 0..@burst.size {
        is_typed_over_scan(@queue.events(), @burst, start, @settings)
      }
    }
  }

  // A burst that has been held so far stays held for as long as it could be a tag, and is a scan
  // as soon as it is one.
  claim if (@burst == [stroke] or @burst == strokes) and could_be_scan(@burst, @settings) {
    if is_ending(stroke) { is_one_scan(@queue.events()) } else { @held() == @burst }
  }

  // The same goes for any of it that could be a scan without a person's presses.
  claim every start in max(@burst.size - strokes.size, 0)..@burst.size {
    if could_be_typed_over(@burst, start, stroke.at, @settings) {
      if is_ending(stroke) { @has_scanned() } else { @held_from() <= start }
    }
  }

  // Nothing else is held.
  claim @held().is_empty() or (@holds_a_start(stroke.at) and not is_ending(stroke))

  // A scan is open to its extra Enter until the burst after it ends.
  claim @scan_end
    == if @has_scanned() {
      stroke.at
    } else if is_ending(stroke) {
      none
    } else {
      (old self).scan_end_at(stroke.at)
    }

  // An Enter or a Tab that isn't part of a scan is passed on at once.
  claim if is_ending(stroke) and not (old self).is_scans_extra_enter(stroke) {
    @queue.events().last() is some(last)
      and (last == :typed(stroke) or (last is :scan(scan) and scan.enter == stroke))
  }

  claim @holds_nothing_overdue(stroke.at)
  claim @queue.sent() == old @queue.sent() + @queue.events()
  claim @settings == old @settings
  claim never allocates
  claim terminates

  @queue.forget_events()
  @make_ready(stroke)
  prove if stroke.is_press() or @last_press is not none {
    burst_with(old @burst, stroke, @settings.max_gap) == @burst + [stroke]
  }

  prove if @held_from() == 0 and @burst.size > 0 { @burst + [stroke] == strokes }
  prove if is_ending(stroke) { not could_be_scan([stroke], @settings) }
  if ends_burst(stroke) {
    @end_burst(stroke)
  } else if @last_press is not none {
    @continue_burst(stroke)
  } else if stroke.is_press() {
    @start_burst(stroke)
  } else {
    // A release can't start a burst.
    @queue.hold(stroke)
    @queue.pass_on(1)
  }
}

fn Filter.on_clock(edit self, now: Duration) {
  claim comes_out_in_order(old @held(), @queue.events(), @held())
  claim types_every_press(@queue.events())
  claim @queue.sent() == old @queue.sent() + @queue.events()
  claim @burst == old @burst and @settings == old @settings and @scan_end == old @scan_end
  claim @holds_nothing_overdue(now)

  // The clock releases nothing before the deadline. From then on it releases the oldest stroke, and
  // all up to one that could still start a scan.
  claim if (old self).deadline() is some(deadline) and now < deadline {
    @held() == old @held()
  } else {
    @held().is_empty()
      or (@held().size < old @held().size
        and could_be_typed_over(@burst, @held_from(), now, @settings))
  }

  claim every start in (old self).held_from()..@held_from() {
    not could_be_typed_over(@burst, start, now, @settings)
  }

  claim never allocates
  claim terminates

  @queue.forget_events()
  proof a_due_start_is_over(self, now)
  if @is_due(now) { @pass_on_oldest(now) }
}

fn Filter.on_flush(edit self) {
  claim comes_out_in_order(old @held(), @queue.events(), @held()) and @held().is_empty()
  claim types_every_press(@queue.events())
  claim @queue.sent() == old @queue.sent() + @queue.events()
  claim @burst == old @burst and @settings == old @settings and @scan_end == old @scan_end
  claim never allocates
  claim terminates

  @queue.forget_events()
  pass_on_all(edit @queue, edit @passed)
  @reason = :nothing_held
}

fn Filter.on_format(edit self, take format: Format) {
  claim @settings == Settings { ..old @settings, format: old format }
  claim comes_out_in_order(old @held(), @queue.events(), @held())
  claim types_every_press(@queue.events())
  claim @queue.sent() == old @queue.sent() + @queue.events()
  claim @burst == old @burst and @scan_end == old @scan_end

  // What could be a scan of the new format stays held, and nothing else does.
  claim if old @held() == @burst and could_be_scan(@burst, @settings) { @held() == @burst }
  claim if (old @held()).last() is some(last) {
    (@held().is_empty() or @holds_a_start(last.at))
      and every start in (old self).held_from()..@held_from() {
        not could_be_typed_over(@burst, start, last.at, @settings)
      }
  }

  // Setting the same format can't cut a scan short, or keep a key waiting.
  claim if @settings == old @settings {
    @held() == old @held() and @deadline() == (old self).deadline()
  }

  claim never allocates
  claim terminates

  @queue.forget_events()
  @settings.format = format

  // What's held is judged again, as it would have been when the last of it came.
  last = @queue.held().last() else return
  if @passed.is_empty
      and not contains_repeat(@queue.held())
      and read_on_first_fit(@queue.held(), @settings.format, @settings.layouts) is some(reading) {
    proof only_an_ending_types_one(@queue.held(), @settings.layouts[reading.choice])
    @reason = :burst(reading)
    return
  }

  @reason = pass_on_typing(edit @queue, edit @passed, 0, last.at, @settings)
}

// The steps of `on_stroke`.

// Runs the clock up to the stroke's time, and makes room for it.
fn Filter.make_ready(edit self, stroke: Stroke) {
  proved require @queue.events().is_empty()

  claim @is_ready_for(stroke.at) and @has_passed_on(old self)
  claim @burst == if goes_on(old @burst, stroke.at, @settings.max_gap) { old @burst } else { [] }
  claim @scan_end == (old self).scan_end_at(stroke.at)

  // Nothing is passed on that could be a scan's once the stroke has come.
  claim if old @held() == @burst and could_be_scan(@burst + [stroke], @settings) {
    @held() == @burst
  }

  claim every start in old @held_from()..@held_from() {
    not could_be_typed_over(@burst + [stroke], start, stroke.at, @settings)
  }

  if not @is_in_burst(stroke.at) {
    @forget_burst()
  } else if @is_due(stroke.at) or @queue.is_full() {
    proof a_due_start_is_over(self, stroke.at)
    proof steps_back(@burst, stroke, @settings)
    @pass_on_oldest(stroke.at)
  }

  @fed_at = proof_only(stroke.at)
}

// Passes on whatever is left of a burst that's over. If a pause ended it, then it's too late for an
// earlier scan's extra Enter.
fn Filter.forget_burst(edit self) {
  pass_on_all(edit @queue, edit @passed)
  @reason = :nothing_held
  @passed.start_burst()
  if @last_press is not none { @scan_end = none }
  @last_press = none
  @burst = proof_only([])
}

// Holds a burst's first press if it could start a tag. If it can't, then leaving out a person's
// presses won't help, so ordinary typing needs no second look.
fn Filter.start_burst(edit self, press: Stroke) {
  proved require @is_ready_for(press.at) and @last_press is none
  proved require press.byte < 0x80 and not is_ending(press)

  claim @has_joined(press, old self) and @holds_what_could_be_scan(press.at, old self)

  proof a_scan_starts_with_a_fit([press], press.at, @settings)
  @burst = proof_only([press])
  @last_press = press.at
  @queue.hold(press)
  if Reading.new().extended(@queue.held(), @settings.format, @settings.layouts) is some(reading) {
    @reason = :burst(reading)
  } else {
    pass_on_all(edit @queue, edit @passed)
  }
}

// Holds the whole burst while it's a tag so far, and otherwise whatever its taps could make one of.
// Nearly all of a scan's strokes come here, and it's measurably slower as a call.
inline fn Filter.continue_burst(edit self, stroke: Stroke) {
  proved require @is_ready_for(stroke.at) and @last_press is not none and not is_ending(stroke)

  claim @has_joined(stroke, old self) and @holds_what_could_be_scan(stroke.at, old self)

  @burst = proof_only(@burst + [stroke])
  if stroke.is_press() { @last_press = stroke.at }
  @queue.hold(stroke)
  prove @queue.held() == old @held() + [stroke] and @burst == @passed.strokes + @queue.held()
  @reason = if @reason.read_latest(@queue.held(), @settings) is some(reading) {
    :burst(reading)
  } else {
    pass_on_typing(edit @queue, edit @passed, 0, stroke.at, @settings)
  }
}

// Decides all that's held, now that Enter or Tab has gone down.
fn Filter.end_burst(edit self, ending: Stroke) {
  proved require @is_ready_for(ending.at) and is_ending(ending)

  spec is_next = burst_with(old @burst, ending, old @settings.max_gap) == old @burst + [ending]
  spec is_whole = old @held_from() == 0 and could_be_scan(old @burst + [ending], old @settings)

  claim @has_joined(ending, old self) and @held().is_empty()
  claim @scan_end == if @has_scanned() { ending.at } else { none }
  claim if is_whole {
    @has_scanned()
      and if old @queue.events().is_empty() { is_whole_scan(@queue.events(), @burst, @settings) }
  }

  claim every start in old @held_from()..@burst.size {
    if could_be_typed_over(@burst, start, ending.at, @settings) { @has_scanned() }
  }

  claim if @queue.events().last() is some(:scan(scan)) { scan.enter == ending }
  claim if types_every_press(old @queue.events()) and is_next and not is_whole {
    if @has_scanned() {
      any start in 0..@burst.size {
        is_typed_over_scan(@queue.events(), @burst, start, @settings)
      }
    } else if (old self).is_scans_extra_enter(ending) {
      @queue.events().last() == :swallowed(ending)
        and types_every_press(@queue.events()[..@queue.events().size - 1])
    } else {
      types_every_press(@queue.events())
    }
  }

  proof a_tag_was_held_whole(self, ending)
  is_extra_enter = @is_extra_enter(ending)
  @burst = proof_only(@burst + [ending])
  @queue.hold(ending)
  prove @burst == @passed.strokes + @queue.held() and @passed.strokes.size == old @held_from()
  prove (@reason.read_latest(@queue.held(), @settings) is not none) == is_whole
  @scan_end = none
  if @reason.read_latest(@queue.held(), @settings) is some(tag) {
    proof an_ending_completes(tag, @burst, @settings.format, @settings.layouts[tag.choice])
    @queue.swallow(tag.progress.number, @settings.layouts[tag.choice], :burst)
    @scan_end = ending.at
  } else if is_extra_enter {
    @queue.swallow_extra_enter()
  } else if not @settings.allow_typing {
    @queue.pass_on(@queue.held().size)
  } else if send_ended_burst(edit @queue, edit @passed, @settings) {
    @scan_end = ending.at
  }

  @reason = :nothing_held
  @last_press = none
}

// Whether this is an Enter that comes straight after a scan, or with only a person's presses
// between them. It's that scan's, unless it ends a tag of its own.
fn Filter.is_extra_enter(self, ending: Stroke) -> Bool {
  proved require @is_ready_for(ending.at) and is_ending(ending)

  spec burst = @burst + [ending]

  claim if burst == burst_with(@burst, ending, @settings.max_gap) {
    @is_scans_extra_enter(ending)
      == (result and not (@held_from() == 0 and could_be_scan(burst, @settings)))
  }

  // It can't take the place of a scan that's typed over.
  claim every start in 0..burst.size {
    if result { not could_be_typed_over(burst, start, ending.at, @settings) }
  }

  proof an_ending_adds_no_tap(burst, @settings.max_gap)
  proof a_start_needs_a_tap(burst, ending.at, @settings)
  ending.byte == keys.enter
    and @scan_end is some(end)
    and 0s <= ending.at - end < @settings.max_gap
    and (@last_press is none or (@settings.allow_typing and is_free_of_taps(@passed, @held())))
}

// Passes on the oldest stroke, and those after it up to one that could still start a scan.
fn Filter.pass_on_oldest(edit self, now: Duration) {
  proved require @queue.events().is_empty() and not @queue.held_for_proofs().is_empty()

  claim @has_passed_on(old self) and @held().size < old @held().size
  claim @burst == old @burst and @last_press == old @last_press and @scan_end == old @scan_end
  claim @held().is_empty()
    or (@reason is :taps_until(deadline)
      and now < deadline
      and could_be_typed_over(@burst, @held_from(), now, @settings))
  claim every start in (old self).held_from() + 1..@held_from() {
    not could_be_typed_over(@burst, start, now, @settings)
  }

  @reason = pass_on_typing(edit @queue, edit @passed, 1, now, @settings)
}

fn Filter.is_due(self, now: Duration) -> Bool { @deadline() is some(deadline) and now >= deadline }

// A time before the last press means that the clock was set back, so the pause can't be measured.
fn Filter.is_in_burst(self, at: Duration) -> Bool {
  @last_press is some(last) and last <= at < last + @settings.max_gap
}

// The rest take some of a filter's fields. They're called partway through a step, when the filter's
// claims don't hold, so they can't be its methods.

// Reads the latest of the held strokes. Returns none unless they're a whole burst, and a tag so
// far.
fn Reason.read_latest(self, held: [Stroke], settings: Settings) -> Reading? {
  require held.size > 0
  proved require if self is :burst(reading) { reading.choice < settings.layouts.size }

  :burst(reading) = self else return none
  if ends_with_repeat(held) { return none }
  reading.extended(held, settings.format, settings.layouts)
}

// Passes on the held strokes up to the first, at `from` or later, that could start a scan once a
// person's presses are left out. Returns why the rest are held.
fn pass_on_typing(
  edit queue: Queue,
  edit passed: PassedOn,
  from: Size,
  now: Duration,
  settings: Settings,
) -> Reason {
  proved require passed.max_gap == settings.max_gap

  spec burst = old passed.strokes + old queue.held()

  claim queue.has_passed_on(old queue) and passed.max_gap == settings.max_gap
  claim passed.strokes + queue.held() == burst
  claim every start in old passed.strokes.size + from..passed.strokes.size {
    not could_be_typed_over(burst, start, now, settings)
  }

  claim if result is :taps_until(deadline) {
    from <= old queue.held().size - queue.held().size
      and now < deadline
      and queue.held().first() is some(first)
      and first.is_press()
      and last_press_in(queue.held()) == last_press_in(old queue.held())
      and could_be_typed_over(burst, passed.strokes.size, now, settings)
      and could_start_scan_until(queue.held(), deadline, settings)
  } else {
    result is :nothing_held and queue.held().is_empty()
  }

  if not settings.allow_typing {
    pass_on_all(edit queue, edit passed)
    return :nothing_held
  }

  (count, deadline) = skip_typing(edit passed, queue.held(), from, now, settings)
  proof the_last_press_is_kept(queue.held(), count)
  queue.pass_on(count)
  if deadline is some(until) { :taps_until(until) } else { :nothing_held }
}

fn pass_on_all(edit queue: Queue, edit passed: PassedOn) {
  claim queue.has_passed_on(old queue) and queue.held().is_empty()
  claim passed.strokes == old passed.strokes + old queue.held()
  claim passed.max_gap == old passed.max_gap

  if queue.held().is_empty() { return }
  for stroke in queue.held() { passed.add(stroke) }

  queue.pass_on(queue.held().size)
}

// The claims are written in terms of these definitions, which are never compiled.

// Whether the stroke presses Enter less than a gap after a scan, and no press has come between
// them. With typing, a person's presses may have, if they don't make a scan of their own with it.
spec fn Filter.is_scans_extra_enter(self, stroke: Stroke) -> Bool {
  burst = burst_with(@burst, stroke, @settings.max_gap)
  stroke.byte == 0x41
    and @scan_end_at(stroke.at) is some(end)
    and 0s <= stroke.at - end < @settings.max_gap
    and (burst.size == 1 or @settings.allow_typing)
    and has_no_tap(burst, @settings.max_gap)
    and not (burst == @held() + [stroke] and could_be_scan(burst, @settings))
}

// When the scan ended that came just before a stroke at this time, or just before its burst.
internal spec fn Filter.scan_end_at(self, at: Duration) -> Duration? {
  if goes_on(@burst, at, @settings.max_gap) { @scan_end } else { @open_scan_end() }
}

internal spec fn Filter.has_scanned(self) -> Bool { @queue.events().last() is some(:scan(_)) }

// Where the held strokes begin in the burst.
internal spec fn Filter.held_from(self) -> Int { @burst.size - @held().size }

spec fn Filter.holds_whole_burst(self) -> Bool {
  @held() == @burst and could_be_scan(@burst, @settings)
}

// Whether the oldest held stroke could still be a scan's.
spec fn Filter.holds_a_start(self, now: Duration) -> Bool {
  @holds_whole_burst() or could_be_typed_over(@burst, @held_from(), now, @settings)
}

// If the last press that was fed ended a scan, returns when. What's held starts with a later press.
internal spec fn Filter.open_scan_end(self) -> Duration? {
  if @held().is_empty() { scan_end_in(@queue.sent()) } else { none }
}

// Nothing has waited for `max_hold`, and nothing waits once the keys have been quiet for `max_gap`.
spec fn Filter.holds_nothing_overdue(self, now: Duration) -> Bool {
  (every stroke in @held() { now - stroke.at < @settings.max_hold })
    and if not @held().is_empty() {
      last_press_in(@held()) is some(at) and now - at < @settings.max_gap
    }
}
