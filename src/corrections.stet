// Quality staff put mistakes right, and each correction stays on record.
import error
import format
import json { Json }
import sql { Row }
import time { Timestamp }
import server/db { Page, Tx }
import server/http { Created, Staff }
import server/owned
import server/row
import server/row_ids { Id }
import server/verbs { Verbs }
import ./access { Bearer, Correcting, Corrections, Locked, Quality }
import ./assessing
import ./custody
import ./instants
import ./journey { Change, Refusal }
import ./leg_rows { Leg }
import ./lists
import ./readings { LoggedReading }
import ./standing
import ./texts { Reason }
import ./voiding { Voiding }

pub fn add_routes(edit router: http.Router<Bearer>) {
  router.query("GET /shipments/:id/corrections", list_corrections)
  router.query("GET /corrections/:id/readings", list_corrected_readings)
  router.with(readings.upload_options, group => {
    group.change("POST /shipments/:id/corrections", correct)
  })
}

// ## The record

type Kind =
  | move_start
  | move_delivery
  | undo_delivery
  | insert_leg
  | remove_leg
  | change_custodian
  | void
  | restore

Kind is Json, Row

// What was done. A field that its kind doesn't have is left out.
data Details is Json, Row {
  kind: Kind,
  leg_id: Int? = none,
  custodian_id: Int? = none,
  at: Timestamp? = none,
  count: Int? = none,
}

// A leg as it was before a correction. This is stored as JSON for good, so it doesn't follow `Leg`.
data PastLeg { id: Int, custodian_id: Int, started_at: Timestamp, ended_at: Timestamp? }
PastLeg is Json { writes_null = true }

fn PastLeg.of(leg: Leg) -> PastLeg {
  PastLeg {
    id: leg.id,
    custodian_id: leg.custodian_id,
    started_at: leg.started_at,
    ended_at: leg.ended_at,
  }
}

data Correction is Json, Row {
  id: Id<Corrections>,
  details: format.Flat<Details>,
  reason: Text,
  corrected_by: Int,
  corrected_at: Timestamp,
  revision: Int,
  legs_before: json.AsText<List<PastLeg>>,
}

fn list_corrections(
  staff: Staff<Bearer>,
  edit tx: Tx,
  id: Int,
  paging: owned.Wanted<100>,
  request: http.Request,
) -> Page<Correction> {
  wanted = lists.page_wanted(request, paging)
  _ = error.found(tx.one<Int>("select id from {access.shipments(staff)} where id = {id}"))
  tx.page<Correction>(access.corrections(staff).where("shipment_id = {id}"), "id", wanted)
}

fn list_corrected_readings(
  staff: Staff<Bearer>,
  edit tx: Tx,
  id: Int,
  paging: owned.Wanted<1000>,
  request: http.Request,
) -> Page<LoggedReading> {
  wanted = lists.page_wanted(request, paging)
  _ = error.found(tx.one<Int>("select id from {access.corrections(staff)} where id = {id}"))
  rows = access.corrected_readings(staff).where("correction_id = {id}")
  tx.page<LoggedReading>(rows, "at, celsius", wanted)
}

// ## Checking a request

data MoveStart { leg_id: Int, at: Timestamp }
data MoveDelivery { at: Timestamp }
data InsertLeg { custodian_id: Int, at: Timestamp }
data RemoveLeg { leg_id: Int }
data ChangeCustodian { leg_id: Int, custodian_id: Int }
data OnReadings { leg_id: Int, readings: List<LoggedReading> }

type Asked =
  | move_start(MoveStart)
  | move_delivery(MoveDelivery)
  | undo_delivery
  | insert_leg(InsertLeg)
  | remove_leg(RemoveLeg)
  | change_custodian(ChangeCustodian)
  | void(OnReadings)
  | restore(OnReadings)

Asked is Json { tag = :member("kind") }

data NewCorrection is Json { revision: Int, reason: Reason, asked: format.Flat<Asked> }

// A shipment's legs, and the ids of any that have been removed since the caller looked.
data KnownLegs { legs: [Leg], removed_unseen: List<Int?> }

// Someone who loses a race with a leg's removal sent a good request, so they don't get 400.
fn KnownLegs.index_of(self, leg_id: Int) -> Int {
  if @removed_unseen.has(leg_id) { fail standing.stale_revision() }
  error.check_field("leg_id", @legs.find_where(leg => leg.id == leg_id), "isn't this shipment's")
}

type Plan = custody(Change) | readings(Voiding)

// Fails with 400 if a field is bad.
fn admit(edit tx: Tx, correcting: Correcting, known: KnownLegs, asked: Asked) -> (Details, Plan) {
  match asked {
    :move_start(fields) => {
      at = instants.reported("at", fields.at)
      (
        Details { kind: :move_start, leg_id: fields.leg_id, at: instants.timestamp(at) },
        :custody(:move_start(known.index_of(fields.leg_id), at)),
      )
    }
    :move_delivery(fields) => {
      at = instants.reported("at", fields.at)
      (Details { kind: :move_delivery, at: instants.timestamp(at) }, :custody(:move_delivery(at)))
    }
    :undo_delivery => (Details { kind: :undo_delivery }, :custody(:undo_delivery))
    :insert_leg(InsertLeg { custodian_id, at: time }) => {
      at = instants.reported("at", time)
      custody.check_custodian(correcting.staff, edit tx, custodian_id)
      (
        Details { kind: :insert_leg, custodian_id, at: instants.timestamp(at) },
        :custody(:insert_leg(custodian_id, at)),
      )
    }
    :remove_leg(RemoveLeg { leg_id }) =>
      (Details { kind: :remove_leg, leg_id }, :custody(:remove_leg(known.index_of(leg_id))))
    :change_custodian(ChangeCustodian { leg_id, custodian_id }) => {
      custody.check_custodian(correcting.staff, edit tx, custodian_id)
      (
        Details { kind: :change_custodian, leg_id, custodian_id },
        :custody(:change_custodian(known.index_of(leg_id), custodian_id)),
      )
    }
    :void(OnReadings { leg_id, readings: sent })
        | :restore(OnReadings { leg_id, readings: sent }) => {
      _ = known.index_of(leg_id)
      planned = voiding.plan(edit tx, correcting.locked, leg_id, sent, is_voided: asked is :void(_))
      kind: Kind = if planned.is_voided { :void } else { :restore }
      (Details { kind, leg_id, count: planned.changed.size }, :readings(planned))
    }
  }
}

// ## Making a correction

// Returns the id of the leg that it inserted, if any.
fn correct_custody(edit tx: Tx, locked: Locked, legs: [Leg], change: Change) -> Int? {
  with_readings = tx.all<Int>("select distinct leg_id from {locked.readings()}")
  next = leg_rows.journey_of(legs).corrected(change, with_readings)
  leg_rows.save_journey(edit tx, locked, legs, next)
}

data CorrectionRow is Row {
  shipment_id: Int,
  details: Details,
  reason: Text,
  corrected_by: Int,
  revision: Int,
  legs_before: json.AsText<List<PastLeg>>,
}

fn make_correction(edit tx: Tx, correcting: Correcting, new: NewCorrection) -> Correction {
  locked = correcting.locked
  legs = leg_rows.in_time_order(edit tx, locked.legs().read_only())
  removed_unseen = tx.all<Int?>("""
    select leg_id from {correcting.corrections()}
    where kind = {Kind.remove_leg} and revision >= {new.revision}
    """)
  (details, plan) = admit(edit tx, correcting, KnownLegs { legs, removed_unseen }, new.asked.value)
  revision = row.required(tx.one<Int>("select revision from {locked.shipment()}"))
  if new.revision != revision { fail standing.stale_revision() }

  inserted: Int? = match plan {
    :custody(change) => correct_custody(edit tx, locked, legs, change)
    :readings(planned) => if planned.changed.is_empty() {
      fail Refusal.nothing_to_correct
    } else {
      none
    }
  }

  tx.insert(correcting.corrections(), CorrectionRow {
    shipment_id: locked.shipment_id,
    details: Details { ..details, leg_id: details.leg_id else inserted },
    reason: new.reason,
    corrected_by: correcting.staff.id.account_id,
    revision,
    legs_before: json.AsText(legs.map(leg => PastLeg.of(leg))),
  })

  made = row.required(
    tx.one<Correction>("select * from {correcting.corrections()} where revision = {revision}")
  )
  if plan is :readings(planned) { planned.save(edit tx, correcting, made.id.value) }
  assessing.reassess(edit tx, locked, :correction)
  made
}

fn correct(quality: Quality, edit tx: Tx, id: Int, new: NewCorrection) -> Created<Correction> {
  correcting = access.lock_to_correct(quality, edit tx, id)
  made = make_correction(edit tx, correcting, new) catch Refusal(refusal) {
    fail refusal.conflict()
  }

  Created(made)
}
