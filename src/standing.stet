// Where a shipment stands with quality staff: what they decided, and whether that still holds.
import error
import json { Json }
import sql { Row }
import ./exposure { Custody, Exposure, Totals, Verdict }
import ./setting_aside { LegReading, counted }
import ./timeline { Limits, is_out_of_range }

// What quality staff go by. It counts the readings that are out of range, since one that falls in a
// gap or in a known excursion, or is set aside, is news even though it moves no total.
pub data Assessment is Json, Row {
  limits: Limits,
  verdict: Verdict,
  totals: Totals,
  out_of_range_readings: Int,
  set_aside_out_of_range: Int,
  readings_refused: Bool,  // An upload was turned away for want of room, so data is missing.
  corrections: Int,        // How many have been made, so that each is news.
} where not (readings_refused and verdict == :within_budget)

// `found` is the exposure that these limits give, with those of the readings that count.
pub fn Assessment.of(
  stored: [LegReading],
  limits: Limits,
  found: Exposure,
  readings_refused: Bool,
  corrections: Int,
) -> Assessment {
  claim result.limits == limits
    and result.totals == found.totals
    and result.readings_refused == readings_refused
    and result.corrections == corrections
  claim (result.verdict == :over_budget) == (found.verdict == :over_budget)
  claim (result.verdict == :within_budget)
    == (found.verdict == :within_budget and not readings_refused)
  claim result.out_of_range_readings
    == stored.count(one => one.counts() and is_out_of_range(one.reading, limits))
  claim result.set_aside_out_of_range
    == stored.count(one => one.counts_as_set_aside() and is_out_of_range(one.reading, limits))

  Assessment {
    limits,
    verdict: if readings_refused and found.verdict == :within_budget {
      :incomplete
    } else {
      found.verdict
    },
    totals: found.totals,
    out_of_range_readings: stored.count(
      one => one.counts() and not limits.is_safe(one.reading.celsius)
    ),
    set_aside_out_of_range: stored.count(
      one => one.counts_as_set_aside() and not limits.is_safe(one.reading.celsius)
    ),
    readings_refused,
    corrections,
  }
}

// Only quality staff may record custody that does this.
pub fn Assessment.has_less_excursion_than(self, before: Assessment) -> Bool {
  @totals.excursion_seconds < before.totals.excursion_seconds
    or @out_of_range_readings < before.out_of_range_readings
}

pub type Outcome = released | rejected
pub Outcome is Json, Row

// `revision` counts the changes to the assessment, and `decision` is the latest one.
pub data Standing is Row { revision: Int, decision: Outcome?, needs_review: Bool }

pub fn Standing.after_assessment(self, before: Assessment, after: Assessment) -> Standing {
  // Any change marks a decision for review, and no later change clears the mark.
  claim if @decision is not none { result.needs_review == (@needs_review or before != after) }
  claim if @decision is none and not @needs_review { not result.needs_review }
  claim result.decision == @decision
  claim result.revision == @revision + if before == after { 0 } else { 1 }

  if before == after { return self }
  Standing { ..self, revision: @revision + 1, needs_review: @decision is not none }
}

// A decision or a correction gets this if it names any revision but the current one.
pub fn stale_revision() -> error.Error {
  error.conflict(
    "The shipment is at another revision, so look at it again.",
    code: "stale_revision",
  )
}

// What someone saw of a shipment before deciding. `decision_id` is that of its latest decision.
pub data Seen { revision: Int, decision_id: Int? }

pub type Decided = accepted(Standing) | stale_revision | stale_decision

// Refuses the decision if the assessment has changed since they looked, or someone has decided.
pub fn Standing.after_decision(self, outcome: Outcome, latest_id: Int?, seen: Seen) -> Decided {
  claim (result is :accepted(_)) == (seen.revision == @revision and seen.decision_id == latest_id)
  claim (result is :stale_revision) == (seen.revision != @revision)
  claim if result is :accepted(next) {
    next.decision == some(outcome) and next.revision == @revision and not next.needs_review
  }

  if seen.revision != @revision { return :stale_revision }
  if seen.decision_id != latest_id { return :stale_decision }
  :accepted(Standing { ..self, decision: outcome, needs_review: false })
}

// ## What quality staff can rely on

// If an upload adds a reading that's out of range, then wherever it falls and whatever comes with
// it, a decision is marked for review, and nobody can decide on what they saw before it.
pub proof fn late_breach_is_always_reviewed(
  standing: Standing,
  stored: [LegReading],
  late: [LegReading],
  reloaded: [LegReading],
  limits: Limits,
  custody: Custody,
  readings_refused: Bool,
  corrections: Int,
) {
  require custody.covers(counted(stored)), custody.covers(counted(reloaded))
  require is_permutation(reloaded, stored + late)
  require any one in late {
    not one.is_voided
      and (one.reading.celsius < limits.min_celsius or one.reading.celsius > limits.max_celsius)
  }

  spec next = standing.after_assessment(
    Assessment.of(
      stored,
      limits,
      exposure.assess(counted(stored), limits, custody),
      readings_refused,
      corrections,
    ),
    Assessment.of(
      reloaded,
      limits,
      exposure.assess(counted(reloaded), limits, custody),
      readings_refused,
      corrections,
    ),
  )
  claim if standing.decision is not none { next.needs_review }
  claim every outcome: Outcome {
    every id: Int? {
      next.after_decision(outcome, id, Seen { revision: standing.revision, decision_id: id })
        is :stale_revision
    }
  }

  prove late.count(one => one.counts() and is_out_of_range(one.reading, limits)) > 0
    or late.count(one => one.counts_as_set_aside() and is_out_of_range(one.reading, limits)) > 0
}

// The database returns the readings in any order, and that alone never marks a decision.
pub proof fn order_never_marks_a_decision(
  standing: Standing,
  stored: [LegReading],
  reloaded: [LegReading],
  limits: Limits,
  custody: Custody,
  readings_refused: Bool,
  corrections: Int,
) {
  require custody.covers(counted(stored)), is_permutation(reloaded, stored)
  claim standing.after_assessment(
    Assessment.of(
      stored,
      limits,
      exposure.assess(counted(stored), limits, custody),
      readings_refused,
      corrections,
    ),
    Assessment.of(
      reloaded,
      limits,
      exposure.assess(counted(reloaded), limits, custody),
      readings_refused,
      corrections,
    ),
  ) == standing

  exposure.order_and_repeats_are_ignored(counted(stored), counted(reloaded), limits, custody)
}

// Readings from outside their leg change nothing but the count of those that are set aside and
// out of range. So if they're in range, they mark no decision.
pub proof fn setting_aside_changes_no_other_figure(
  stored: [LegReading],
  late: [LegReading],
  reloaded: [LegReading],
  limits: Limits,
  custody: Custody,
  readings_refused: Bool,
  corrections: Int,
) {
  require custody.covers(counted(stored)), is_permutation(reloaded, stored + late)
  require every one in late {
    one.reading.at < one.leg.start or (one.leg.end is some(end) and one.reading.at > end)
  }

  spec found = exposure.assess(counted(stored), limits, custody)
  claim exposure.assess(counted(reloaded), limits, custody) == found

  spec before = Assessment.of(stored, limits, found, readings_refused, corrections)
  spec after = Assessment.of(reloaded, limits, found, readings_refused, corrections)
  claim after == Assessment { ..before, set_aside_out_of_range: after.set_aside_out_of_range }
  claim after.set_aside_out_of_range
    == before.set_aside_out_of_range
      + late.count(one => not one.is_voided and is_out_of_range(one.reading, limits))

  exposure.order_and_repeats_are_ignored(counted(stored), counted(reloaded), limits, custody)
}

// A shipment has the figures that it would have if its voided readings had never been sent.
pub proof fn voided_readings_bear_on_no_figure(
  kept: [LegReading],
  voided: [LegReading],
  reloaded: [LegReading],
  limits: Limits,
  custody: Custody,
  readings_refused: Bool,
  corrections: Int,
) {
  require custody.covers(counted(kept)), is_permutation(reloaded, kept + voided)
  require every one in voided { one.is_voided }

  spec found = exposure.assess(counted(kept), limits, custody)
  claim exposure.assess(counted(reloaded), limits, custody) == found
  claim Assessment.of(reloaded, limits, found, readings_refused, corrections)
    == Assessment.of(kept, limits, found, readings_refused, corrections)

  exposure.order_and_repeats_are_ignored(counted(kept), counted(reloaded), limits, custody)
}

// Whatever a correction does to the other figures, it raises the revision by one and marks a
// decision.
pub proof fn correction_is_always_reviewed(
  standing: Standing,
  before: Assessment,
  stored: [LegReading],
  limits: Limits,
  found: Exposure,
  corrections: Int,
) {
  require corrections > before.corrections

  spec next = standing.after_assessment(
    before,
    Assessment.of(stored, limits, found, before.readings_refused, corrections),
  )
  claim next.revision == standing.revision + 1
  claim if standing.decision is not none { next.needs_review }
}

// Whatever the readings and the limits, a shipment that has turned readings away isn't within
// budget, and the first refusal marks a decision.
pub proof fn refusal_is_never_hidden(
  standing: Standing,
  before: Assessment,
  stored: [LegReading],
  limits: Limits,
  found: Exposure,
  corrections: Int,
) {
  spec after = Assessment.of(stored, limits, found, readings_refused: true, corrections)
  claim after.verdict != :within_budget
  claim if not before.readings_refused and standing.decision is not none {
    standing.after_assessment(before, after).needs_review
  }
}
