// What the checks say of the repairs that cover one cause. A sheet is after a repair if its run
// began at or after the repair's time, so only times are compared here.

// The times of a cause's sheets of these names.
pub data Span { first_seen: Moment, last_seen: Moment, clear_after: Moment? }

// Whether a repair bears on the cause and hasn't failed.
fn Span.leaves_standing(self, repair: Moment) -> Bool {
  @first_seen < repair
    and @last_seen < repair
    and not (@clear_after is some(clear) and clear < repair)
}

// No check before this can confirm a repair. If it's none, no check can at all.
pub fn Span.first_standing(self, repairs: [Moment]) -> Moment? {
  repairs.filter(repair => @leaves_standing(repair)).min()
}

pub data Outcome { failed_repairs: List<Moment>, has_standing_repair: Bool, repaired_at: Moment? }

// `clear_checks` are the times of sheets that are clear of the cause. Neither list has to be in
// order.
pub fn outcome_of(span: Span, repairs: [Moment], clear_checks: [Moment]) -> Outcome {
  var failed_repairs = repairs.filter(repair => span.first_seen < repair <= span.last_seen).sorted()
  failed_repairs.dedup()
  Outcome {
    failed_repairs,
    has_standing_repair: span.first_standing(repairs) is not none,
    repaired_at: first_confirmed(span, repairs, clear_checks),
  }
}

// A check speaks only for the last repair before it.
fn first_confirmed(span: Span, repairs: [Moment], clear_checks: [Moment]) -> Moment? {
  start = try span.first_standing(repairs)
  clear = try clear_checks.filter(at => at >= start).min()
  last = repairs.filter(repair => repair <= clear).max() else panic("`start` is one of them")
  if span.leaves_standing(last) { last } else { none }
}

// Whether a sheet of this time came after the confirmed repair.
pub fn Outcome.lets_off(self, embossed_at: Moment) -> Bool {
  @repaired_at is some(repair) and repair <= embossed_at
}
