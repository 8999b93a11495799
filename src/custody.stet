// Who had a shipment, and when. Each custodian's turn is a leg.
import error
import json { Json }
import time { Timestamp }
import server/db { Page, Tx }
import server/http { Created, MaybeStaff, Staff }
import server/owned
import server/row
import server/verbs { Verbs }
import ./access { Bearer, Locked }
import ./assessing { Reassessment }
import ./instants
import ./journey { Refusal, max_legs }
import ./leg_rows { Leg }
import ./lists
import ./setting_aside { LegTimes }
import ./texts { Storable }
import ./timeline { Instant }

pub fn add_routes(edit router: http.Router<Bearer>) {
  router.read("GET /legs", list_legs)
  router.with(assessing.route_options, group => {
    group.change("POST /shipments/:id/handovers", hand_over)
    group.change("POST /shipments/:id/delivery", deliver)
  })
}

// A custodian can't list shipments, so they find a leg by the reference on its paperwork.
data Filter is http.Query { shipment_id: Int? = none, reference: Storable? = none }

fn list_legs(
  user: MaybeStaff<Bearer>,
  filter: Filter,
  paging: owned.Wanted<100>,
  request: http.Request,
) -> Page<Leg> {
  wanted = lists.filtered_page_wanted(request, paging, filter)
  var rows = access.visible_legs(user)
  if filter.shipment_id is some(id) { rows = rows.where("shipment_id = {id}") }
  if filter.reference is some(reference) { rows = access.with_reference(rows, reference) }
  db.page<Leg>(rows, "id", wanted)
}

pub fn check_custodian(staff: Staff<Bearer>, edit tx: Tx, custodian_id: Int) {
  custodian = tx.one<Int>(
    "select id from {access.accounts(staff)} where id = {custodian_id} and role = 'custodian'"
  )
  _ = error.check_field("custodian_id", custodian, "isn't a custodian")
}

// Returns the new leg's id.
pub fn begin_leg(
  staff: Staff<Bearer>,
  edit tx: Tx,
  locked: Locked,
  custodian_id: Int,
  start: Instant,
) -> Int {
  check_custodian(staff, edit tx, custodian_id)
  leg_rows.insert(edit tx, locked, custodian_id, LegTimes { start, end: none })
}

// Returns the id of the leg that has ended.
fn end_open_leg(edit tx: Tx, locked: Locked, at: Instant) -> Int {
  end = instants.timestamp(at)
  leg = tx.one<Leg>("select * from {locked.legs()} where ended_at is null")
    else fail error.conflict("The shipment has been delivered.", code: "already_delivered")
  if end <= leg.started_at {
    fail error.conflict("The current leg hadn't begun by then.", code: "out_of_order")
  }

  tx.must_change("update {locked.legs()} set ended_at = {end} where id = {leg.id}")
  leg.id
}

// Ending a leg sets aside its later readings, which can take an excursion away. Call this last,
// since the other refusals come first. Failing undoes the whole change.
fn reassess_custody(staff: Staff<Bearer>, edit tx: Tx, locked: Locked) {
  reassessment = Reassessment.of(edit tx, locked, :new_custody)
  if reassessment.lowers_excursion() and not access.is_quality(staff) {
    fail error.forbidden(
      "That would lower the excursion time or the out-of-range count, so it needs the role quality."
    )
  }

  reassessment.save(edit tx, locked)
}

data Handover is Json { custodian_id: Int, at: Timestamp }

// One leg ends just as the next begins, so legs never overlap or leave a hole.
fn hand_over(staff: Staff<Bearer>, edit tx: Tx, id: Int, handover: Handover) -> Created<Leg> {
  at = instants.reported("at", handover.at)
  locked = access.lock_shipment(staff, edit tx, id)
  _ = end_open_leg(edit tx, locked, at)
  if row.required(tx.one<Int>("select count(*) from {locked.legs()}")) >= max_legs {
    fail Refusal.too_many_legs.conflict()
  }

  leg_id = begin_leg(staff, edit tx, locked, handover.custodian_id, at)
  reassess_custody(staff, edit tx, locked)
  Created(row.required(tx.find<Leg>(locked.legs(), leg_id)))
}

data Delivery is Json { at: Timestamp }

fn deliver(staff: Staff<Bearer>, edit tx: Tx, id: Int, delivery: Delivery) -> Leg {
  at = instants.reported("at", delivery.at)
  locked = access.lock_shipment(staff, edit tx, id)
  leg_id = end_open_leg(edit tx, locked, at)
  reassess_custody(staff, edit tx, locked)
  row.required(tx.find<Leg>(locked.legs(), leg_id))
}
