// Staff register shipments, and look at how each is doing.
import error
import json { Json }
import sql { Row }
import time { Timestamp }
import server/db { Page, Tx }
import server/http { Created, Staff }
import server/owned
import server/row
import server/row_ids { Id }
import server/verbs { Verbs }
import ./access { Bearer, Quality, Shipments }
import ./assessing
import ./custody
import ./exposure { Verdict }
import ./instants
import ./lists
import ./products { Product }
import ./standing { Assessment, Outcome }
import ./texts { Name }

pub fn add_routes(edit router: http.Router<Bearer>) {
  router.read("GET /shipments", list_shipments)
  router.query("GET /shipments/:id", show_shipment)
  router.change("POST /shipments", add_shipment)
  router.with(assessing.route_options, group => {
    group.change("POST /shipments/:id/adopt-limits", adopt_limits)
  })
}

// `decision_id` is looked up among the decisions, and the rest is the stored Standing.
data ShownStanding is Row {
  revision: Int,
  decision: Outcome?,
  decision_id: Int?,
  needs_review: Bool,
}

ShownStanding is Json { writes_null = true }

data Shipment is Row {
  id: Id<Shipments>,
  reference: Text,
  product_id: Int,
  delivered_at: Timestamp?,
  assessed_until: Timestamp,
  has_old_limits: Bool,  // The product's limits are no longer those in the assessment.
  assessment: Assessment,
  standing: ShownStanding,
}

Shipment is Json { writes_null = true }

fn shipments_for(staff: Staff<Bearer>) -> sql.Rows<Shipment> {
  """
    select shipment.*,
      (shipment.min_celsius, shipment.max_celsius, shipment.max_gap_seconds, shipment.budget_seconds)
        <> (product.min_celsius, product.max_celsius, product.max_gap_seconds, product.budget_seconds)
        as has_old_limits,
      (select max(decision.id) from {access.decisions(staff)} where decision.shipment_id = shipment.id)
        as decision_id
    from {access.shipments(staff)} join {access.products(staff)} on product.id = shipment.product_id
    """
}

data Filter is http.Query {
  product_id: Int? = none,
  verdict: Verdict? = none,
  needs_review: Bool? = none,
  has_old_limits: Bool? = none,
}

fn list_shipments(
  staff: Staff<Bearer>,
  filter: Filter,
  paging: owned.Wanted<100>,
  request: http.Request,
) -> Page<Shipment> {
  wanted = lists.filtered_page_wanted(request, paging, filter)
  var rows = shipments_for(staff)
  if filter.product_id is some(product_id) { rows = rows.where("product_id = {product_id}") }
  if filter.verdict is some(verdict) { rows = rows.where("verdict = {verdict}") }
  if filter.needs_review is some(is_wanted) { rows = rows.where("needs_review = {is_wanted}") }
  if filter.has_old_limits is some(is_wanted) { rows = rows.where("has_old_limits = {is_wanted}") }
  db.page<Shipment>(rows, "id", wanted)
}

// Fails with 404, so that a list under a shipment that isn't there doesn't just look empty.
pub fn check_exists(staff: Staff<Bearer>, edit tx: Tx, id: Int) {
  _ = error.found(tx.one<Int>("select id from {access.shipments(staff)} where id = {id}"))
}

fn show_shipment(staff: Staff<Bearer>, edit tx: Tx, id: Int) -> Shipment {
  error.found(tx.find<Shipment>(shipments_for(staff), id))
}

// A shipment begins with its first custodian, so that none of its time is unaccounted for.
data NewShipment is Json {
  reference: Name,
  product_id: Int,
  custodian_id: Int,
  started_at: Timestamp,
}

fn add_shipment(staff: Staff<Bearer>, edit tx: Tx, new: NewShipment) -> Created<Shipment> {
  start = instants.reported("started_at", new.started_at)
  product = tx.find<Product>(access.products(staff), new.product_id)
  limits = error.check_field("product_id", product, "isn't a product").limits
  shipments = access.new_shipments(staff, edit tx)
  id = tx.execute_one<Int>("""
    insert into {shipments}
      (reference, product_id, assessed_until, min_celsius, max_celsius, max_gap_seconds, budget_seconds)
    values ({new.reference}, {new.product_id}, {instants.timestamp(start)}, {limits.min_celsius},
      {limits.max_celsius}, {limits.max_gap_seconds}, {limits.budget_seconds})
    on conflict (reference) do nothing returning id
    """)
    else fail error.conflict("Another shipment has that reference.", code: "reference_taken")

  _ = custody.begin_leg(
    staff,
    edit tx,
    access.lock_shipment(staff, edit tx, id),
    new.custodian_id,
    start,
  )
  Created(show_shipment(staff, edit tx, id))
}

// Assesses the whole journey again, by the product's limits as they are now.
fn adopt_limits(quality: Quality, edit tx: Tx, id: Int) -> Shipment {
  locked = access.lock_shipment(quality.staff, edit tx, id)
  product_id = show_shipment(quality.staff, edit tx, id).product_id
  product = row.required(tx.find<Product>(access.products(quality.staff), product_id))
  assessing.reassess(edit tx, locked, :new_limits(product.limits))
  show_shipment(quality.staff, edit tx, id)
}
