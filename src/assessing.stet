// Keeps the stored totals in step with the readings. They're always worked out from all of a
// shipment's readings, and never adjusted, so the order of arrival can't matter.
import sql { Row }
import time { Timestamp }
import server/db { Tx }
import server/http
import server/row
import ./access { Legs, Locked }
import ./exposure { Totals }
import ./instants
import ./leg_rows { Leg }
import ./setting_aside { LegReading, counted }
import ./standing { Assessment, Standing }
import ./timeline { Celsius, Limits, Reading }

// For routes that go through all of a shipment's readings, which can take longer than the default.
pub const route_options = http.Options { cpu: 5s, time_limit: 30s }

// ## Loading the readings

data StoredReading is Row { leg_id: Int, at: Moment, celsius: Celsius }

// Careful: every assessment has to send this read, even if nothing on the shipment can have been
// voided. It's how the database tells this build from one that would count voided readings. If a
// transaction adds a reading, or changes a leg or a figure, and hasn't read `voiding`, it's refused
// as it commits (new_readings_are_assessed in database.stet), and the caller gets 500.
fn load_voided(edit tx: Tx, rows: sql.Rows<Legs>, leg_ids: [Int]) -> Set<StoredReading> {
  // `rows` already picks out these legs. But most voided readings are on a few legs, so without the
  // ids Postgres would scan all of them.
  Set.of(
    tx.all<StoredReading>(
      "select leg_id, at, celsius from {access.voided_on(rows)} where leg_id = any({leg_ids})"
    )
  )
}

// `legs` are all of those in `rows`.
pub fn load_readings(edit tx: Tx, rows: sql.Rows<Legs>, legs: [Leg]) -> List<LegReading> {
  times = Map.of(legs, leg => (leg.id, leg.times()))
  voided = load_voided(edit tx, rows, times.keys())
  readings = tx.all<StoredReading>("select leg_id, at, celsius from {access.readings_on(rows)}")
  readings.map(stored => LegReading {
    reading: Reading { at: stored.at.seconds(), celsius: stored.celsius },
    leg_id: stored.leg_id,
    leg: times.get(stored.leg_id) else panic("the readings are those of these legs"),
    is_voided: voided.has(stored),
  })
}

// ## Assessing a shipment again

// What has happened to the shipment since it was last assessed.
pub type Cause =
  | new_readings
  | new_custody
  | new_limits(Limits)
  | no_room     // An upload was turned away.
  | correction  // Each of these is counted, so it needs an assessment of its own.

data ShipmentRow is Row {
  id: Int,
  delivered_at: Timestamp?,  // It's saved with the verdict, since a check ties the two together.
  assessed_until: Timestamp,
  assessment: Assessment,
  standing: Standing,
}

// New figures that haven't been saved yet. `shares` has the new totals of each of `legs`.
pub type Reassessment {
  before: ShipmentRow,
  after: ShipmentRow,
  legs: List<Leg>,
  shares: List<Totals>,
}

pub fn Reassessment.of(edit tx: Tx, locked: Locked, cause: Cause) -> Reassessment {
  before = row.required(tx.find<ShipmentRow>(locked.shipment(), locked.shipment_id))
  was = before.assessment
  limits = if cause is :new_limits(new) { new } else { was.limits }
  readings_refused = was.readings_refused or cause is :no_room
  corrections = was.corrections + if cause is :correction { 1 } else { 0 }

  rows = locked.legs().read_only()
  legs = leg_rows.in_time_order(edit tx, rows)
  readings = load_readings(edit tx, rows, legs)
  custody = leg_rows.journey_of(legs).custody()
  found = exposure.assess(counted(readings), limits, custody)
  assessment = Assessment.of(readings, limits, found, readings_refused, corrections)
  after = ShipmentRow {
    id: before.id,
    delivered_at: custody.delivered_at.map(at => instants.timestamp(at)),
    assessed_until: instants.timestamp(found.until),
    assessment,
    standing: before.standing.after_assessment(was, assessment),
  }

  Reassessment { before, after, legs, shares: found.shares }
}

pub fn Reassessment.lowers_excursion(self) -> Bool {
  @after.assessment.has_less_excursion_than(@before.assessment)
}

pub fn Reassessment.save(self, edit tx: Tx, locked: Locked) {
  for i, leg in @legs {
    tx.save(locked.legs(), leg, Leg { ..leg, totals: @shares[i] })
  }

  tx.save(locked.shipment(), @before, @after)
}

pub fn reassess(edit tx: Tx, locked: Locked, cause: Cause) {
  Reassessment.of(edit tx, locked, cause).save(edit tx, locked)
}
