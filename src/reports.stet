// Which custodians used the most budget, by product, across all shipments.
import json { Json }
import sql { Row }
import server/db { Page }
import server/http { Staff }
import server/owned
import server/verbs { Verbs }
import ./access { Bearer }
import ./lists

pub fn add_routes(edit router: http.Router<Bearer>) {
  router.read("GET /reports/budget-use", budget_use)
}

// Unknown time stands beside the excursions, so that sending no readings doesn't look like care.
data BudgetUse is Json, Row {
  product_id: Int,
  product_name: Text,
  rank: Int,
  custodian_id: Int,
  custodian_name: Text,
  shipments: Int,
  excursion_seconds: Int,
  unknown_seconds: Int,
}

data Filter is http.Query { product_id: Int? = none }

fn budget_use(
  staff: Staff<Bearer>,
  filter: Filter,
  paging: owned.Wanted<100>,
  request: http.Request,
) -> Page<BudgetUse> {
  wanted = lists.page_wanted(request, paging, filters: ["product_id"])
  var rows: sql.Rows<BudgetUse> = """
    select product.id as product_id, product.name as product_name,
      account.id as custodian_id, account.name as custodian_name,
      count(distinct shipment.id) as shipments,
      sum(leg.excursion_seconds)::bigint as excursion_seconds,
      sum(leg.unknown_seconds)::bigint as unknown_seconds,
      rank() over (
        partition by product.id
        order by sum(leg.excursion_seconds) desc, sum(leg.unknown_seconds) desc) as rank
    from {access.all_legs(staff)}
      join {access.shipments(staff)} on shipment.id = leg.shipment_id
      join {access.products(staff)} on product.id = shipment.product_id
      join {access.accounts(staff)} on account.id = leg.custodian_id
    group by product.id, product.name, account.id, account.name
    """
  if filter.product_id is some(id) { rows = rows.where("product_id = {id}") }
  db.page<BudgetUse>(rows, "product_id, rank, custodian_id", wanted)
}
