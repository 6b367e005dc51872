// The lemmas behind the claims on the filter's steps.

part of wedge

// If one more stroke leaves a scan possible, it was possible just before.
proof fn steps_back(burst: [Stroke], stroke: Stroke, settings: Settings) {
  require burst.size > 0

  claim if could_be_scan(burst + [stroke], settings) { could_be_scan(burst, settings) }
  claim every start in 0..burst.size {
    if could_be_typed_over(burst + [stroke], start, stroke.at, settings) {
      burst.size - start < max_scan_size and could_be_typed_over(burst, start, stroke.at, settings)
    }
  } by {
    it_could_before(burst, stroke, start, stroke.at, settings)
  }
}

proof fn a_due_start_is_over(filter: Filter, now: Duration) {
  claim if filter.is_due(now) {
    not could_be_typed_over(filter.burst, filter.held_from(), now, filter.settings)
  }

  if not filter.held().is_empty() { a_start_is_recent(filter.held(), now, filter.settings) }
}
