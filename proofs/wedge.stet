// What the filter's steps promise each other, and the lemmas behind their claims.

part of wedge

// Whether a stroke at this time can be held, and belongs to the burst if there is one. It's for a
// `proved require`, which can't add Durations without stopping a caller's release. So it only says
// that `fed_at` is this time, and the filter's own claims say what follows from that.
spec fn Filter.is_ready_for(self, at: Duration) -> Bool {
  @fed_at == at
    and @queue.has_room()
    and @burst == @passed.strokes + @queue.held_for_proofs()
    and if @last_press is none { @burst.size == 0 }
}

// Whether all that has happened since `before` is that some of its held strokes were passed on.
spec fn Filter.has_passed_on(self, before: Filter) -> Bool {
  comes_out_in_order(before.held(), @queue.events(), @held())
    and types_every_press(@queue.events())
    and @queue.sent() == before.queue.sent() + @queue.events()
    and @settings == before.settings
}

// Whether the stroke has joined the burst since `before`, and no stroke was lost, doubled or moved.
spec fn Filter.has_joined(self, stroke: Stroke, before: Filter) -> Bool {
  first = before.queue.events().size
  first <= @queue.events().size
    and @queue.events()[..first] == before.queue.events()
    and comes_out_in_order(before.held() + [stroke], @queue.events()[first..], @held())
    and @queue.sent() == before.queue.sent() + @queue.events()[first..]
    and @burst == before.burst + [stroke]
    and @settings == before.settings
}

// Whether just the strokes that can't be a scan's have come out since `before`, all as typing.
spec fn Filter.holds_what_could_be_scan(self, now: Duration, before: Filter) -> Bool {
  (if types_every_press(before.queue.events()) { types_every_press(@queue.events()) })
    and (if before.held_from() == 0 and could_be_scan(@burst, @settings) { @held() == @burst })
    and (every start in before.held_from()..@held_from() {
      not could_be_typed_over(@burst, start, now, @settings)
    })
    and (@held().is_empty() or @holds_a_start(now))
    and @holds_nothing_overdue(now)
    and @scan_end == before.scan_end
}

// If one more stroke leaves a scan possible, it was possible just before.
proof fn steps_back(burst: [Stroke], stroke: Stroke, settings: Settings) {
  require burst.size > 0

  claim if could_be_scan(burst + [stroke], settings) { could_be_scan(burst, settings) }
  claim every start in 0..burst.size {
    if could_be_typed_over(burst + [stroke], start, stroke.at, settings) {
      burst.size - start < max_scan_size and could_be_typed_over(burst, start, stroke.at, settings)
    }
  } by {
    it_could_before(burst, stroke, start, stroke.at, settings)
  }
}

proof fn a_due_start_is_over(filter: Filter, now: Duration) {
  claim if filter.is_due(now) {
    not could_be_typed_over(filter.burst, filter.held_from(), now, filter.settings)
  }

  if not filter.held().is_empty() { a_start_is_recent(filter.held(), now, filter.settings) }
}

// A burst that has ended with no tap has no scan that's typed over.
proof fn a_start_needs_a_tap(burst: [Stroke], now: Duration, settings: Settings) {
  require has_ended(burst), ends_only_once(burst)

  claim every start in 0..burst.size {
    if could_be_typed_over(burst, start, now, settings) { is_tap(burst, start, settings.max_gap) }
  } by {
    an_ended_start_is_a_scan(burst[start..], now, settings)
  }
}

// If a burst that's all held is a tag with its ending, it was held as a tag so far.
proof fn a_tag_was_held_whole(filter: Filter, ending: Stroke) {
  require filter.is_ready_for(ending.at), is_ending(ending)

  claim if filter.held_from() == 0 and could_be_scan(filter.burst + [ending], filter.settings) {
    filter.reason is :burst(_)
  }

  if filter.burst.size > 0 { steps_back(filter.burst, ending, filter.settings) }
}
