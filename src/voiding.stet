// Voids readings, and restores them. A reading's own row never changes, so whether it's voided is
// kept beside it.
import error
import sql { Row }
import server/db { Tx }
import ./access { Correcting, Locked }
import ./readings { LoggedReading }

// `changed` has each reading that isn't yet as `is_voided` says, once.
pub data Voiding { leg_id: Int, is_voided: Bool, changed: List<LoggedReading> }

// Fails with 400 unless the leg holds all that was sent. The matching is done here, since a join
// that's planned on statistics from before a large upload can take minutes.
pub fn plan(
  edit tx: Tx,
  locked: Locked,
  leg_id: Int,
  sent: [LoggedReading],
  is_voided: Bool,
) -> Voiding {
  held = Set.of(
    tx.all<LoggedReading>("select at, celsius from {locked.readings()} where leg_id = {leg_id}")
  )
  voided = Set.of(
    tx.all<LoggedReading>("select at, celsius from {locked.voided()} where leg_id = {leg_id}")
  )

  var changed = Set<LoggedReading>()
  for i, item in sent {
    named = item.admitted(i)
    reading = error.check_field(
      "readings[{i}]",
      if held.has(named) { named } else { none },
      "isn't this leg's",
    )
    if voided.has(reading) != is_voided { changed.add(reading) }
  }

  Voiding { leg_id, is_voided, changed: changed.keys() }
}

data CorrectedReading is Row { correction_id: Int, reading: LoggedReading }
data VoidingRow is Row { leg_id: Int, reading: LoggedReading, is_voided: Bool }

pub fn Voiding.save(self, edit tx: Tx, correcting: Correcting, correction_id: Int) {
  _ = tx.insert_all(
    correcting.corrected_readings(correction_id),
    @changed.map(reading => CorrectedReading { correction_id, reading }),
  )
  _ = tx.insert_all(
    correcting.voidings(@leg_id),
    @changed.map(reading => VoidingRow { leg_id: @leg_id, reading, is_voided: @is_voided }),
    on_conflict: "(leg_id, at, celsius) do update set is_voided = excluded.is_voided",
  )
}
