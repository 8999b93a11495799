// Who had a shipment, and when. Each custodian's turn is a leg.
import error
import json { Json }
import sql { Row }
import time { Timestamp }
import server/db { Page, Tx }
import server/http { MaybeStaff, Staff }
import server/owned
import server/verbs { Verbs }
import ./access { Locked }
import ./exposure { Totals }
import ./instants
import ./timeline { Instant }

pub fn add_routes(edit router: http.Router<Text>) { router.read("GET /legs", list_legs) }

pub data Leg is Row {
  id: Int,
  shipment_id: Int,
  custodian_id: Int,
  started_at: Timestamp,
  ended_at: Timestamp?,
  totals: Totals,
}

pub Leg is Json { writes_null = true }

// A custodian can't list shipments, so they find a leg by the reference on its paperwork.
data Filter is http.Query { shipment_id: Int? = none, reference: Text? = none }

fn list_legs(user: MaybeStaff<Text>, filter: Filter, paging: owned.Wanted<100>) -> Page<Leg> {
  var rows = access.visible_legs(user)
  if filter.shipment_id is some(id) { rows = rows.where("shipment_id = {id}") }
  if filter.reference is some(reference) { rows = access.with_reference(rows, reference) }
  db.page<Leg>(rows, "id", paging.page())
}

pub fn begin_leg(
  staff: Staff<Text>,
  edit tx: Tx,
  locked: Locked,
  custodian_id: Int,
  start: Instant,
) {
  custodian = tx.one<Int>(
    "select id from {access.accounts(staff)} where id = {custodian_id} and role = 'custodian'"
  )
  _ = error.check_field("custodian_id", custodian, "isn't a custodian")
  tx.execute("""
    insert into {locked.legs()} (shipment_id, custodian_id, started_at)
    values ({locked.shipment_id}, {custodian_id}, {instants.timestamp(start)})
    """)
}
