// What a Filter does at each of its public calls.

part of wedge

// A function that lends its buffer can't have claims, so these four do the work and have them.

fn Filter.on_stroke(edit self, stroke: Stroke) {
  spec strokes = old @held() + [stroke]

  // No stroke is lost, doubled or moved.
  claim comes_out_in_order(strokes, @queue.events(), @held())

  // A press is kept from the application only by a scan, or as the Enter that comes straight after.
  claim if @has_scanned() {
    @held().is_empty()
  } else if (old self).is_scans_extra_enter(stroke) {
    @queue.events().last() == :swallowed(stroke)
      and types_every_press(@queue.events()[..@queue.events().size - 1])
      and @held().is_empty()
  } else {
    types_every_press(@queue.events())
  }

  // A scan is a whole burst, and never the tail of a longer one. Only if that's no scan, and with
  // typing, may it be a whole burst of taps.
  claim @burst == burst_with(old @burst, stroke, @settings.max_gap)
  claim if @has_scanned() {
    if strokes == @burst and could_be_scan(@burst, @settings) {
      is_whole_scan(@queue.events(), @burst, @settings)
    } else {
      any start in 0..@burst.size {
        is_typed_over_scan(@queue.events(), @burst, start, @settings)
      }
    }
  }

  // A burst that has been held so far stays held for as long as it could be a tag, and is a scan
  // as soon as it is one.
  claim if (@burst == [stroke] or @burst == strokes) and could_be_scan(@burst, @settings) {
    if is_ending(stroke) { is_one_scan(@queue.events()) } else { @held() == @burst }
  }

  // The same goes for any of it that could be a scan without a person's presses.
  claim every start in max(@burst.size - strokes.size, 0)..@burst.size {
    if could_be_typed_over(@burst, start, stroke.at, @settings) {
      if is_ending(stroke) { @has_scanned() } else { @held_from() <= start }
    }
  }

  // Nothing else is held.
  claim @held().is_empty() or (@holds_a_start(stroke.at) and not is_ending(stroke))

  // A scan is open to its extra Enter until the burst after it ends.
  claim @scan_end
    == if @has_scanned() {
      stroke.at
    } else if is_ending(stroke) {
      none
    } else {
      (old self).scan_end_at(stroke.at)
    }

  // An Enter or a Tab that isn't part of a scan is passed on at once.
  claim if is_ending(stroke) and not (old self).is_scans_extra_enter(stroke) {
    @queue.events().last() is some(last)
      and (last == :typed(stroke) or (last is :scan(scan) and scan.enter == stroke))
  }

  claim @holds_nothing_overdue(stroke.at)
  claim @queue.sent() == old @queue.sent() + @queue.events()
  claim @settings == old @settings
  claim never allocates
  claim terminates

  @queue.forget_events()
  is_in_burst = @is_in_burst(stroke.at)
  proof {
    a_due_start_is_over(self, stroke.at)
    if is_in_burst {
      steps_back(@burst, stroke, @settings)
    } else {
      a_scan_starts_with_a_fit([stroke], stroke.at, @settings)
    }
  }

  if not is_in_burst {
    pass_on_all(edit @queue, edit @passed)
    @reason = :nothing_held
  } else if @is_due(stroke.at) or @queue.is_full() {
    @pass_on_oldest(stroke.at)
  }

  prove comes_out_in_order(old @held(), @queue.events(), @held())
    and types_every_press(@queue.events())
  prove @held().size < capacity and @holds_nothing_overdue(stroke.at)
  @burst = proof_only(burst_with(@burst, stroke, @settings.max_gap))
  starts_burst = stroke.is_press() and not is_in_burst
  if starts_burst {
    @reason = :burst(Reading.new())
    @passed.start_burst()
  }

  if not is_in_burst and @last_press.take() is not none { @scan_end = none }
  is_enter_after_scan = stroke.byte == keys.enter
    and (starts_burst or @settings.allow_typing)
    and @scan_end is some(end)
    and 0s <= stroke.at - end < @settings.max_gap
  if ends_burst(stroke) {
    @last_press = none
    @scan_end = none
  } else if stroke.is_press() {
    @last_press = stroke.at
  }

  spec before = @queue.held()
  @queue.hold(stroke)
  prove @queue.held() == before + [stroke]
  prove comes_out_in_order(strokes, @queue.events(), @queue.held())
  prove if is_in_burst or starts_burst { @burst == @passed.strokes + @queue.held() }
  if @reason is :burst(reading)
      and not ends_with_repeat(@queue.held())
      and reading.extended(@queue.held(), @settings.format, @settings.layouts) is some(next) {
    @reason = :burst(next)
    if next.progress.is_complete {
      @queue.swallow(next.progress.number, @settings.layouts[next.choice], :burst)
      @reason = :nothing_held
      @scan_end = stroke.at
    }

    return
  }

  // A stroke that's on its own has been judged already, which saves ordinary typing a second look.
  prove not (@queue.held() == @burst and could_be_scan(@burst, @settings))
  prove if @burst == [stroke] or @burst == strokes { not could_be_scan(@burst, @settings) }
  from = if is_in_burst { 0 } else { 1 }
  @reason = :nothing_held
  match sift(edit @queue, edit @passed, from, is_enter_after_scan, @settings) {
    :held(deadline) => @reason = :taps_until(deadline)
    :scanned => @scan_end = stroke.at
    :sent => {}
  }

  proof {
    if not @queue.held().is_empty() { the_last_press_is_kept(@burst, @passed.strokes.size) }
  }
}

fn Filter.on_clock(edit self, now: Duration) {
  claim comes_out_in_order(old @held(), @queue.events(), @held())
  claim types_every_press(@queue.events())
  claim @queue.sent() == old @queue.sent() + @queue.events()
  claim @burst == old @burst and @settings == old @settings and @scan_end == old @scan_end
  claim @holds_nothing_overdue(now)

  // The clock releases nothing before the deadline. From then on it releases the oldest stroke, and
  // all up to one that could still start a scan.
  claim if (old self).deadline() is some(deadline) and now < deadline {
    @held() == old @held()
  } else {
    @held().is_empty()
      or (@held().size < old @held().size
        and could_be_typed_over(@burst, @held_from(), now, @settings))
  }

  claim every start in (old self).held_from()..@held_from() {
    not could_be_typed_over(@burst, start, now, @settings)
  }

  claim never allocates
  claim terminates

  @queue.forget_events()
  proof a_due_start_is_over(self, now)
  if @is_due(now) { @pass_on_oldest(now) }
}

fn Filter.on_flush(edit self) {
  claim comes_out_in_order(old @held(), @queue.events(), @held()) and @held().is_empty()
  claim types_every_press(@queue.events())
  claim @queue.sent() == old @queue.sent() + @queue.events()
  claim @burst == old @burst and @settings == old @settings and @scan_end == old @scan_end
  claim never allocates
  claim terminates

  @queue.forget_events()
  pass_on_all(edit @queue, edit @passed)
  @reason = :nothing_held
}

fn Filter.on_format(edit self, take format: Format) {
  claim @settings == Settings { ..old @settings, format: old format }
  claim comes_out_in_order(old @held(), @queue.events(), @held())
  claim types_every_press(@queue.events())
  claim @queue.sent() == old @queue.sent() + @queue.events()
  claim @burst == old @burst and @scan_end == old @scan_end

  // What could be a scan of the new format stays held, and nothing else does.
  claim if old @held() == @burst and could_be_scan(@burst, @settings) { @held() == @burst }
  claim if (old @held()).last() is some(last) {
    (@held().is_empty() or @holds_a_start(last.at))
      and every start in (old self).held_from()..@held_from() {
        not could_be_typed_over(@burst, start, last.at, @settings)
      }
  }

  // Setting the same format can't cut a scan short, or keep a key waiting.
  claim if @settings == old @settings {
    @held() == old @held() and @deadline() == (old self).deadline()
  }

  claim never allocates
  claim terminates

  @queue.forget_events()
  @settings.format = format

  // What's held is judged again, as it would have been when the last of it came.
  last = @queue.held().last() else return
  if @passed.is_empty
      and not contains_repeat(@queue.held())
      and read_on_first_fit(@queue.held(), @settings.format, @settings.layouts) is some(reading) {
    proof only_an_ending_types_one(@queue.held(), @settings.layouts[reading.choice])
    @reason = :burst(reading)
    return
  }

  @reason = pass_on_typing(edit @queue, edit @passed, 0, last.at, @settings)
}

// Passes on the oldest stroke, and those after it up to one that could still start a scan.
fn Filter.pass_on_oldest(edit self, now: Duration) {
  proved require @queue.events().is_empty() and not @queue.held_for_proofs().is_empty()

  claim @has_passed_on(old self) and @held().size < old @held().size
  claim @held().is_empty()
    or (@reason is :taps_until(deadline)
      and now < deadline
      and could_be_typed_over(@burst, @held_from(), now, @settings))
  claim every start in (old self).held_from() + 1..@held_from() {
    not could_be_typed_over(@burst, start, now, @settings)
  }

  @reason = pass_on_typing(edit @queue, edit @passed, 1, now, @settings)
}

fn Filter.is_due(self, now: Duration) -> Bool { @deadline() is some(deadline) and now >= deadline }

// A time before the last press means that the clock was set back, so the pause can't be measured.
fn Filter.is_in_burst(self, at: Duration) -> Bool {
  @last_press is some(last) and last <= at < last + @settings.max_gap
}

// The rest take a filter's fields, since a method can't be called while the filter's claims are
// partway to being true again.

// Passes on the held strokes up to the first, at `from` or later, that could start a scan once a
// person's presses are left out. Returns why the rest are held.
fn pass_on_typing(
  edit queue: Queue,
  edit passed: PassedOn,
  from: Size,
  now: Duration,
  settings: Settings,
) -> Reason {
  proved require passed.max_gap == settings.max_gap

  (count, deadline) = skip_typing(edit passed, queue.held(), from, now, settings)
  proof the_last_press_is_kept(queue.held(), count)
  queue.pass_on(count)
  if deadline is some(until) { :taps_until(until) } else { :nothing_held }
}

fn pass_on_all(edit queue: Queue, edit passed: PassedOn) {
  if queue.held().is_empty() { return }
  for i, stroke in queue.held() {
    invariant passed.strokes == old passed.strokes + queue.held()[..i]

    passed.add(stroke)
  }

  queue.pass_on(queue.held().size)
}

// The claims are written in terms of these definitions, which are never compiled.

// Whether the stroke presses Enter less than a gap after a scan, and no press has come between
// them. With typing, a person's presses may have, if they don't make a scan of their own with it.
spec fn Filter.is_scans_extra_enter(self, stroke: Stroke) -> Bool {
  burst = burst_with(@burst, stroke, @settings.max_gap)
  stroke.byte == 0x41
    and @scan_end_at(stroke.at) is some(end)
    and 0s <= stroke.at - end < @settings.max_gap
    and (burst.size == 1 or @settings.allow_typing)
    and has_no_tap(burst, @settings.max_gap)
    and not (burst == @held() + [stroke] and could_be_scan(burst, @settings))
}

// When the scan ended that came just before a stroke at this time, or just before its burst.
internal spec fn Filter.scan_end_at(self, at: Duration) -> Duration? {
  if goes_on(@burst, at, @settings.max_gap) { @scan_end } else { @open_scan_end() }
}

internal spec fn Filter.has_scanned(self) -> Bool { @queue.events().last() is some(:scan(_)) }

// Where the held strokes begin in the burst.
internal spec fn Filter.held_from(self) -> Int { @burst.size - @held().size }

spec fn Filter.holds_whole_burst(self) -> Bool {
  @held() == @burst and could_be_scan(@burst, @settings)
}

// Whether the oldest held stroke could still be a scan's.
spec fn Filter.holds_a_start(self, now: Duration) -> Bool {
  @holds_whole_burst() or could_be_typed_over(@burst, @held_from(), now, @settings)
}

// Whether all that has happened since `before` is that some of its held strokes were passed on.
spec fn Filter.has_passed_on(self, before: Filter) -> Bool {
  comes_out_in_order(before.held(), @queue.events(), @held())
    and types_every_press(@queue.events())
    and @queue.sent() == before.queue.sent() + @queue.events()
    and @settings == before.settings
    and @burst == before.burst
    and @last_press == before.last_press
    and @scan_end == before.scan_end
}

// If the last press that was fed ended a scan, returns when. What's held starts with a later press.
internal spec fn Filter.open_scan_end(self) -> Duration? {
  if @held().is_empty() { scan_end_in(@queue.sent()) } else { none }
}

// Nothing has waited for `max_hold`, and nothing waits once the keys have been quiet for `max_gap`.
spec fn Filter.holds_nothing_overdue(self, now: Duration) -> Bool {
  (every stroke in @held() { now - stroke.at < @settings.max_hold })
    and if not @held().is_empty() {
      last_press_in(@held()) is some(at) and now - at < @settings.max_gap
    }
}
