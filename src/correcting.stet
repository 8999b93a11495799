// Quality staff put mistakes right. A correction's fields are checked first, then its revision, and
// then whether it can be made. corrections.stet keeps the record of it.
import error
import format
import json { Json }
import server/db { Tx }
import server/http { Created }
import server/row
import server/verbs { Verbs }
import ./access { Bearer, Correcting, Quality }
import ./assessing
import ./changes { Change, OnReadings }
import ./corrections { Correction, Details, Kind }
import ./custody
import ./instants
import ./journey { Refusal }
import ./leg_rows { Leg }
import ./readings
import ./standing
import ./texts { Reason }
import ./voiding

pub fn add_routes(edit router: http.Router<Bearer>) {
  router.with(readings.upload_options, group => {
    group.change("POST /shipments/:id/corrections", correct)
  })
}

data NewCorrection is Json { revision: Int, reason: Reason, change: format.Flat<Change> }

// A correction that's being made. `legs` are the shipment's before it, in time order.
data Draft { correcting: Correcting, legs: List<Leg>, revision: Int, reason: Text }

fn Draft.check_leg(self, edit tx: Tx, leg_id: Int) {
  if @legs.any(leg => leg.id == leg_id) { return }

  // Someone who loses a race with a leg's removal sent a good request, so they don't get 400.
  if corrections.has_removed_since(edit tx, @correcting, leg_id, @revision) {
    fail standing.stale_revision()
  }

  fail error.with_field(error.bad_request("isn't this shipment's"), "leg_id")
}

fn Draft.check_fields(self, edit tx: Tx, change: Change) {
  if change.at() is some(at) { _ = instants.reported("at", at) }
  if change.custodian_id() is some(id) { custody.check_custodian(@correcting.staff, edit tx, id) }
  if change.leg_id() is some(id) { @check_leg(edit tx, id) }
}

fn Draft.check_revision(self, edit tx: Tx) {
  current = row.required(tx.one<Int>("select revision from {@correcting.locked.shipment()}"))
  if @revision != current { fail standing.stale_revision() }
}

fn Draft.record(self, edit tx: Tx, details: Details) -> Correction {
  corrections.add(edit tx, @correcting, details, @reason, @revision, @legs)
}

fn Draft.correct_custody(self, edit tx: Tx, change: Change) -> Correction {
  @check_revision(edit tx)
  locked = @correcting.locked
  with_readings = tx.all<Int>("select distinct leg_id from {locked.readings()}")
  next = leg_rows.journey_of(@legs).corrected(change, with_readings) catch Refusal(refusal) {
    fail refusal.conflict()
  }

  inserted_id = leg_rows.save_journey(edit tx, locked, @legs, next)
  @record(edit tx, Details {
    kind: Kind.of(change),
    leg_id: change.leg_id() else inserted_id,
    custodian_id: change.custodian_id(),
    at: change.at().map(at => instants.timestamp(instants.of(at))),
  })
}

fn Draft.correct_readings(self, edit tx: Tx, kind: Kind, named: OnReadings) -> Correction {
  // This checks the last of the fields, so it comes before the revision.
  planned = voiding.plan(
    edit tx,
    @correcting.locked,
    named.leg_id,
    named.readings,
    is_voided: kind == :void,
  )
  @check_revision(edit tx)
  if planned.changed.is_empty() { fail Refusal.nothing_to_correct.conflict() }

  made = @record(edit tx, Details { kind, leg_id: named.leg_id, count: planned.changed.size })
  planned.save(edit tx, @correcting, made.id.value)
  made
}

fn correct(quality: Quality, edit tx: Tx, id: Int, new: NewCorrection) -> Created<Correction> {
  correcting = access.lock_to_correct(quality, edit tx, id)
  legs = leg_rows.in_time_order(edit tx, correcting.locked.legs().read_only())
  draft = Draft { correcting, legs, revision: new.revision, reason: new.reason }
  change = new.change.value
  draft.check_fields(edit tx, change)
  made = if change is :void(named) | :restore(named) {
    draft.correct_readings(edit tx, Kind.of(change), named)
  } else {
    draft.correct_custody(edit tx, change)
  }

  assessing.reassess(edit tx, draft.correcting.locked, :correction)
  Created(made)
}
