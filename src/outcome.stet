// What the checks say of the repairs that cover one cause. A sheet is after a repair if its run
// began at or after the repair's time, so only times are compared here.

// The times of a cause's sheets of these names.
pub data Span { first_seen: Moment, last_seen: Moment, clear_after: Moment? }

// README.md's rules. Only claims use these, so that one slip can't change both them and the code.
spec fn Span.is_borne_on_by(self, repair: Moment) -> Bool {
  not (@first_seen >= repair or (@clear_after is some(clear) and clear < repair))
}

// Whether a clear check with this time confirms this one of the repairs.
pub spec fn Span.is_confirmed(self, repair: Moment, repairs: [Moment], clear: Moment) -> Bool {
  @is_borne_on_by(repair)
    and not (@last_seen >= repair)
    and clear >= repair
    and every other in repairs { other <= repair or clear < other }
}

fn Span.bears(self, repair: Moment) -> Bool {
  @first_seen < repair and not (@clear_after is some(clear) and clear < repair)
}

// Whether a repair bears on the cause and hasn't failed.
fn Span.leaves_standing(self, repair: Moment) -> Bool { @bears(repair) and @last_seen < repair }

// No check before this can confirm a repair. If it's none, no check can at all.
pub fn Span.first_standing(self, repairs: [Moment]) -> Moment? {
  repairs.filter(repair => @leaves_standing(repair)).min()
}

pub data Outcome { failed_repairs: List<Moment>, has_standing_repair: Bool, repaired_at: Moment? }

// `clear_checks` are the times of sheets that are clear of the cause. Neither list has to be in
// order.
pub fn outcome_of(span: Span, repairs: [Moment], clear_checks: [Moment]) -> Outcome {
  claim every repair: Moment {
    result.failed_repairs.has(repair)
      == (repairs.has(repair) and span.is_borne_on_by(repair) and span.last_seen >= repair)
  }

  claim every at in 1..result.failed_repairs.size {
    result.failed_repairs[at - 1] < result.failed_repairs[at]
  }

  claim result.has_standing_repair
    == any repair in repairs { span.is_borne_on_by(repair) and span.last_seen < repair }

  // `repaired_at` is a confirmed repair, and the earliest.
  claim if result.repaired_at is some(repair) {
    repairs.has(repair) and any clear in clear_checks { span.is_confirmed(repair, repairs, clear) }
  }

  claim every repair in repairs {
    every clear in clear_checks {
      if span.is_confirmed(repair, repairs, clear) { result.lets_off(repair) }
    }
  }

  var failed_repairs =
    repairs.filter(repair => span.bears(repair) and repair <= span.last_seen).sorted()
  failed_repairs.dedup()
  Outcome {
    failed_repairs,
    has_standing_repair: span.first_standing(repairs) is not none,
    repaired_at: first_confirmed(span, repairs, clear_checks),
  }
}

// A check speaks only for the last repair before it.
fn first_confirmed(span: Span, repairs: [Moment], clear_checks: [Moment]) -> Moment? {
  start = try span.first_standing(repairs)
  clear = try clear_checks.filter(at => at >= start).min()
  last = repairs.filter(repair => repair <= clear).max() else panic("`start` is one of them")
  if span.leaves_standing(last) { last } else { none }
}

// Whether a sheet of this time came after the confirmed repair.
pub fn Outcome.lets_off(self, embossed_at: Moment) -> Bool {
  // Claims call this too, so they wouldn't notice a slip here.
  claim result
    == not (@repaired_at is none or (@repaired_at is some(repair) and embossed_at < repair))

  @repaired_at is some(repair) and repair <= embossed_at
}
