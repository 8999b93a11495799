// Where a shipment stands with quality staff: what they decided, and whether that still holds.
import json { Json }
import sql { Row }
import ./exposure { Totals, Verdict }
import ./timeline { Limits }

// What quality staff go by. It counts the readings that are out of range, since one that falls in a
// gap or in a known excursion is news even though it moves no total.
pub data Assessment is Json, Row {
  limits: Limits,
  verdict: Verdict,
  totals: Totals,
  out_of_range_readings: Int,
}

pub type Outcome = released | rejected
pub Outcome is Json, Row

// `revision` counts the changes to the assessment, and `decision` is the latest one.
pub data Standing is Row { revision: Int, decision: Outcome?, needs_review: Bool }
pub Standing is Json { writes_null = true }

pub fn Standing.after_assessment(self, before: Assessment, after: Assessment) -> Standing {
  // Any change marks a decision for review, and no later change clears the mark.
  claim if @decision is not none { result.needs_review == (@needs_review or before != after) }
  claim if @decision is none and not @needs_review { not result.needs_review }
  claim result.decision == @decision
  claim result.revision == @revision + if before == after { 0 } else { 1 }

  if before == after { return self }
  Standing { ..self, revision: @revision + 1, needs_review: @decision is not none }
}

// Returns none if the assessment has changed since the one who's deciding looked at it.
pub fn Standing.after_decision(self, outcome: Outcome, seen_revision: Int) -> Standing? {
  claim (result is none) == (seen_revision != @revision)
  claim if result is some(next) {
    next.decision == some(outcome) and next.revision == @revision and not next.needs_review
  }

  if seen_revision != @revision { return none }
  Standing { ..self, decision: outcome, needs_review: false }
}
