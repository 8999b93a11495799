import json
import keys
import random
import server/scenarios { Reply }
import ./companies { Company }
import ./requests { chilled, product_body }
import ./scenes { Account, test_keys, with_company }

with scenarios, Keys, keys.KeyChecks = test_keys()

fn lines(report: Reply) -> List<Text> {
  fields = [
    "product_name", "rank", "custodian_name", "shipments", "excursion_seconds", "unknown_seconds",
  ]
  List.filled_by(report.int_at("items.size"), i => {
    fields.map(field => report.text_at("items.{i}.{field}")).join(", ")
  })
}

test "custodians are ranked within each product, over all of its shipments" {
  with_company(company => {
    // The carrier has two legs of the first shipment, with 5 minutes of excursion in each.
    first = company.ship("S-1")
    stored = company.hand_over(first, company.warehouse, 10).int_at("id")
    last = company.hand_over(first, company.carrier, 40).int_at("id")
    _ = company.carrier.upload(company.leg(first), [(0, 5), (5, 5)])
    _ = company.warehouse.upload(stored, [(10, 9), (25, 9), (40, 9)])
    _ = company.carrier.upload(last, [(45, 5)])
    second = company.delivered([(0, 9), (15, 5)], "S-2")

    vaccine = company.quinn.post("/products", product_body("Vaccine", chilled())).int_at("id")
    _ = Company { ..copy company, product_id: vaccine }.delivered([], "S-3")

    expect lines(company.sam.get("/reports/budget-use")) == [
      "Insulin, 1, Harbor Store, 1, 1800, 0",
      "Insulin, 2, Polar Freight, 2, 1500, 2700",
      "Vaccine, 1, Polar Freight, 1, 0, 3600",
    ]
    expect lines(company.sam.get("/reports/budget-use?product_id={vaccine}")).size == 1
    expect company.carrier.client.get("/reports/budget-use").status() == 403

    // A late reading changes the order, and the rank carries on to the next page.
    _ = company.carrier.upload(company.leg(second), [(30, 9)])
    next = company.sam.get("/reports/budget-use?limit=1").text_at("next")
    expect lines(company.sam.get("/reports/budget-use?limit=1&after={next}"))
      == ["Insulin, 2, Harbor Store, 1, 1800, 0"]
  })
}

test "unknown time breaks a tie in excursion time, and custodians who tie in both share a rank" {
  with_company(company => {
    journeys: List<(Str, List<(Int, F64)>)> = [
      ("Careful", [(15, 5), (30, 5), (45, 5)]),
      ("Silent", []),
      ("Warm", [(0, 9), (15, 5), (30, 5), (45, 5)]),
      ("Also warm", [(15, 5), (30, 5), (45, 5), (60, 9)]),
      ("Warm and patchy", [(0, 9), (15, 5), (30, 5)]),
    ]
    for (name, readings) in journeys {
      carrier = scenes.enroll(name, "custodian")
      _ = Company { ..copy company, carrier }.delivered(readings, name)
    }

    expected: List<Text> = [
      "Insulin, 1, Warm and patchy, 1, 900, 1800",
      "Insulin, 2, Warm, 1, 900, 0",
      "Insulin, 2, Also warm, 1, 900, 0",
      "Insulin, 4, Silent, 1, 0, 3600",
      "Insulin, 5, Careful, 1, 0, 0",
    ]
    expect lines(company.sam.get("/reports/budget-use")) == expected

    // A page that ends between two of equal rank loses neither.
    page = company.sam.get("/reports/budget-use?limit=2")
    rest = company.sam.get("/reports/budget-use?after={page.text_at("next")}")
    expect lines(page) + lines(rest) == expected
  })
}

// ## The whole report

// Each of these custodians carries one of its shipments, with no readings, for so many minutes.
fn Company.add_product(self, name: Str, journeys: [(Account, Int)]) -> Int {
  product_id = @quinn.post("/products", product_body(name, chilled())).int_at("id")
  for i, (carrier, minutes) in journeys {
    id = Company { ..copy self, product_id, carrier }.ship("{name}-{i}")
    expect @deliver(id, minutes).status() == 200
  }

  product_id
}

// Follows `next` to the end.
fn Company.report_pages(self, query: Str) -> List<List<Text>> {
  var pages = List<List<Text>>(), after = ""
  loop {
    page = @sam.get("/reports/budget-use?{query}&after={after}")
    pages.push(lines(page))
    after = json.parse(page.body).at("next").opt_text() else return pages
  }
}

test "a page runs on from one product to the next that has shipments" {
  with_company(company => {
    (a, b, c) = (company.carrier, company.warehouse, scenes.enroll("Swift Bike", "custodian"))
    _ = company.add_product("A", [(a, 10), (b, 20), (c, 10)])
    _ = (company.add_product("B", []), company.add_product("C", []))
    _ = company.add_product("D", [(a, 20), (b, 10)])

    expect company.report_pages("limit=2") == [
      ["A, 1, Harbor Store, 1, 0, 1200", "A, 2, Polar Freight, 1, 0, 600"],
      ["A, 2, Swift Bike, 1, 0, 600", "D, 1, Polar Freight, 1, 0, 1200"],
      ["D, 2, Harbor Store, 1, 0, 600"],
    ]
    expect company.sam.get("/reports/budget-use?after=1").status() == 400
  })
}

test "the whole report is each product's, one after another, whatever the page size" (seed: u64) {
  set_time_limit(5m)
  with_company(company => {
    var rng = random.new(seed), expected = List<Text>()
    custodians = [company.carrier, company.warehouse, scenes.enroll("Swift Bike", "custodian")]
    for name in ["A", "B", "C", "D", "E"] {
      journeys = List.filled_by(rng.below(5), _ => (custodians[rng.below(3)], 10 + rng.below(2)))
      id = company.add_product(name, journeys)
      expected.append(lines(company.sam.get("/reports/budget-use?product_id={id}")))
    }

    // Every page is full but the last, which is only empty if the report is.
    for limit in 1..=expected.size + 1 {
      pages = company.report_pages("limit={limit}")
      expect pages.flat_map(page => page) == expected
      expect pages[..pages.size - 1].all(page => page.size == limit)
      expect pages.size == max(expected.size.ceil_div(limit), 1)
    }
  })
}
