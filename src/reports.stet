// Which custodians used the most budget, by product, across all shipments.
import json { Json }
import sql { Row }
import server/db { Page, PageRequest, Tx }
import server/http { Staff }
import server/owned
import server/verbs { Verbs }
import ./access { Bearer }
import ./lists

pub fn add_routes(edit router: http.Router<Bearer>) {
  router.read("GET /reports/budget-use", budget_use)
}

// Unknown time stands beside the excursions, so that sending no readings doesn't look like care.
data BudgetUse is Json, Row {
  product_id: Int,
  product_name: Text,
  rank: Int,
  custodian_id: Int,
  custodian_name: Text,
  shipments: Int,
  excursion_seconds: Int,
  unknown_seconds: Int,
}

// A page's `next` is a place in this order. It works as the `after` of any rows that are paged by
// it.
fn order<R: Row>() -> sql.Order<R> { "product_id, rank, custodian_id" }

// A last page also asks for any rows whose product_id is null. It's a constant here, so that
// Postgres can see that there are none without adding everything up again.
fn use_of_product(staff: Staff<Bearer>, product_id: Int) -> sql.Rows<BudgetUse> {
  """
    select {product_id} as product_id, ranked.* from (
      select product.name as product_name, account.id as custodian_id, account.name as custodian_name,
        count(distinct shipment.id) as shipments,
        sum(leg.excursion_seconds)::bigint as excursion_seconds,
        sum(leg.unknown_seconds)::bigint as unknown_seconds,
        rank() over (order by sum(leg.excursion_seconds) desc, sum(leg.unknown_seconds) desc) as rank
      from {access.all_legs(staff)}
        join {access.shipments(staff)} on shipment.id = leg.shipment_id
        join {access.products(staff)} on product.id = shipment.product_id
        join {access.accounts(staff)} on account.id = leg.custodian_id
      where product.id = {product_id}
      group by product.id, product.name, account.id, account.name) ranked
    """
}

// ## The whole report
// One statement would add up every shipment for each page, so this goes a product at a time. But
// only the library can read or make a place in the order. So to find which product a place is in,
// and where that product ends, it pages through a made-up row for each product.

// It sorts after all of its product's real rows, and before the next product's.
data ProductEnd is Row { product_id: Int, rank: Int, custodian_id: Int }

const after_any_real_row = Int.max_value()

// A product has rows if it has a shipment, since every shipment has a leg. `min` finds that out
// with one look in an index, where `exists` may be planned as a scan of all shipments.
fn product_ends(staff: Staff<Bearer>) -> sql.Rows<ProductEnd> {
  """
    select id as product_id, {after_any_real_row} as rank, {after_any_real_row} as custodian_id
    from {access.products(staff)}
    where id in (
      select min(shipment.product_id) from {access.shipments(staff)}
      where shipment.product_id >= product.id)
    """
}

// `end` is the place after its last row, or none if no later product has rows.
data NextProduct { id: Int, end: Text? }

// Returns the first product that ends after this place, or with none, the first of all.
fn product_after(staff: Staff<Bearer>, edit tx: Tx, place: Text?) -> NextProduct? {
  ends = tx.page<ProductEnd>(product_ends(staff), order(), PageRequest { after: place, limit: 1 })
  NextProduct { id: (try ends.items.first()).product_id, end: ends.next }
}

fn use_of_all(staff: Staff<Bearer>, edit tx: Tx, wanted: PageRequest) -> Page<BudgetUse> {
  var items = List<BudgetUse>(), place = copy wanted.after
  while product_after(staff, edit tx, place) is some(product) {
    rest = PageRequest { after: place, limit: wanted.limit - items.size }
    page = tx.page<BudgetUse>(use_of_product(staff, product.id), order(), rest)
    items.extend(page.items)

    // Once a product has no more rows, its end leads on to the next product.
    place = page.next else product.end
    if place is none or items.size == wanted.limit { return Page { items, next: place } }
  }

  Page { items, next: none }
}

// ## The route

data Filter is http.Query { product_id: Int? = none }

fn budget_use(
  staff: Staff<Bearer>,
  filter: Filter,
  paging: owned.Wanted<100>,
  request: http.Request,
) -> Page<BudgetUse> {
  wanted = lists.filtered_page_wanted(request, paging, filter)
  id = filter.product_id else return db.snapshot(tx => use_of_all(staff, edit tx, wanted))
  db.page<BudgetUse>(use_of_product(staff, id), order(), wanted)
}
