// The record of each correction, which staff can list and nobody can change.
import error
import format
import json { Json }
import sql { Row }
import time { Timestamp }
import server/db { Page, Tx }
import server/http { Staff }
import server/owned
import server/row
import server/row_ids { Id }
import server/verbs { Verbs }
import ./access { Bearer, Correcting, Corrections }
import ./changes { Change }
import ./leg_rows { Leg }
import ./lists
import ./readings { LoggedReading }
import ./shipments

pub fn add_routes(edit router: http.Router<Bearer>) {
  router.query("GET /shipments/:id/corrections", list_corrections)
  router.query("GET /corrections/:id/readings", list_corrected_readings)
}

// ## The record

// A change's name, for the `kind` column, which can't hold a case that has fields.
pub type Kind =
  | move_start
  | move_delivery
  | undo_delivery
  | insert_leg
  | remove_leg
  | change_custodian
  | void
  | restore

pub Kind is Json, Row

pub table Kind.of(change: Change) -> Kind {
  :move_start(_)       => :move_start
  :move_delivery(_)    => :move_delivery
  :undo_delivery       => :undo_delivery
  :insert_leg(_)       => :insert_leg
  :remove_leg(_)       => :remove_leg
  :change_custodian(_) => :change_custodian
  :void(_)             => :void
  :restore(_)          => :restore
}

// What was done. A field that its kind doesn't have is left out.
pub data Details is Json, Row {
  kind: Kind,
  leg_id: Int? = none,
  custodian_id: Int? = none,
  at: Timestamp? = none,
  count: Int? = none,
}

// A leg as it was before a correction. This is stored as JSON for good, so it doesn't follow `Leg`.
pub data PastLeg { id: Int, custodian_id: Int, started_at: Timestamp, ended_at: Timestamp? }
pub PastLeg is Json { writes_null = true }

fn PastLeg.of(leg: Leg) -> PastLeg {
  PastLeg {
    id: leg.id,
    custodian_id: leg.custodian_id,
    started_at: leg.started_at,
    ended_at: leg.ended_at,
  }
}

pub data Correction is Json, Row {
  id: Id<Corrections>,
  details: format.Flat<Details>,
  reason: Text,
  corrected_by: Int,
  corrected_at: Timestamp,
  revision: Int,
  legs_before: json.AsText<List<PastLeg>>,
}

// ## Listing it

fn list_corrections(
  staff: Staff<Bearer>,
  edit tx: Tx,
  id: Int,
  paging: owned.Wanted<100>,
  request: http.Request,
) -> Page<Correction> {
  wanted = lists.page_wanted(request, paging)
  shipments.check_exists(staff, edit tx, id)
  tx.page<Correction>(access.corrections(staff).where("shipment_id = {id}"), "id", wanted)
}

fn list_corrected_readings(
  staff: Staff<Bearer>,
  edit tx: Tx,
  id: Int,
  paging: owned.Wanted<1000>,
  request: http.Request,
) -> Page<LoggedReading> {
  wanted = lists.page_wanted(request, paging)
  _ = error.found(tx.one<Int>("select id from {access.corrections(staff)} where id = {id}"))
  rows = access.corrected_readings(staff).where("correction_id = {id}")
  tx.page<LoggedReading>(rows, "at, celsius", wanted)
}

// ## Adding to it

data CorrectionRow is Row {
  shipment_id: Int,
  details: Details,
  reason: Text,
  corrected_by: Int,
  revision: Int,
  legs_before: json.AsText<List<PastLeg>>,
}

// `revision` is the one that the correction is made on.
pub fn add(
  edit tx: Tx,
  correcting: Correcting,
  details: Details,
  reason: Str,
  revision: Int,
  legs_before: [Leg],
) -> Correction {
  tx.insert(correcting.corrections(), CorrectionRow {
    shipment_id: correcting.locked.shipment_id,
    details,
    reason,
    corrected_by: correcting.staff.id.account_id,
    revision,
    legs_before: json.AsText(legs_before.map(leg => PastLeg.of(leg))),
  })

  row.required(
    tx.one<Correction>("select * from {correcting.corrections()} where revision = {revision}")
  )
}

// Whether the leg was removed on this revision or a later one.
pub fn has_removed_since(edit tx: Tx, correcting: Correcting, leg_id: Int, revision: Int) -> Bool {
  tx.one<Int>("""
    select id from {correcting.corrections()}
    where kind = {Kind.remove_leg} and leg_id = {leg_id} and revision >= {revision}
    """)
    is not none
}
