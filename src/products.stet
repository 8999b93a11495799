// Quality staff say what each product can tolerate.
import error
import json { Json }
import sql { Row }
import server/db { Page, Tx }
import server/http { Created, Staff }
import server/owned
import server/row_ids { Id }
import server/verbs { Verbs }
import ./access { Bearer, Products, Quality }
import ./lists
import ./texts { Name }
import ./timeline { Limits }

pub fn add_routes(edit router: http.Router<Bearer>) {
  router.read("GET /products", list_products)
  router.read("GET /products/:id", show_product)
  router.change("POST /products", add_product)
  router.change("PUT /products/:id/limits", set_limits)
}

data NewProduct is Json { name: Name, limits: Limits }
pub data Product is Json, Row { id: Id<Products>, name: Text, limits: Limits }

fn list_products(
  staff: Staff<Bearer>,
  paging: owned.Wanted<100>,
  request: http.Request,
) -> Page<Product> {
  db.page<Product>(access.products(staff), "id", lists.page_wanted(request, paging))
}

fn show_product(staff: Staff<Bearer>, id: Int) -> Product {
  error.found(db.find<Product>(access.products(staff), id))
}

fn add_product(quality: Quality, edit tx: Tx, new: NewProduct) -> Created<Product> {
  (products, limits) = (access.managed_products(quality, edit tx), new.limits)
  product = tx.execute_one<Product>("""
    insert into {products}
      (name, min_celsius, max_celsius, max_gap_seconds, budget_seconds)
    values ({new.name}, {limits.min_celsius}, {limits.max_celsius}, {limits.max_gap_seconds},
      {limits.budget_seconds})
    on conflict (name) do nothing returning *
    """)
    else fail error.conflict("Another product has that name.", code: "name_taken")
  Created(product)
}

// Shipments that already exist keep their own copy of the limits.
fn set_limits(quality: Quality, edit tx: Tx, id: Int, limits: Limits) -> Product {
  products = access.managed_products(quality, edit tx)
  before = error.found(tx.find_for_update<Product>(products, id))
  after = Product { ..before, limits }
  tx.save(products, before, after)
  after
}
