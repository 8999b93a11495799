// Starts the server on the tables and rows that an earlier build left.
import keys
import sql
import server/scenarios
import server/test_db
import ./database
import ./main
import ./replies { listed_flags, minutes }
import ./requests
import ./scenes { test_keys }

with scenarios, Keys, keys.KeyChecks = test_keys()

// The steps that each earlier build had run.
const before_setting_aside = database.first_steps

const before_corrections =
  before_setting_aside + database.setting_aside_steps + database.refusal_steps

const before_blanks_were_refused = before_corrections + database.correction_steps

// Shipment 1 was rejected and then released. Shipment 2 was released in between, and a late hot
// reading has marked that. Shipment 3 has only just started. Each block is one transaction, since
// the database's rules only hold at its end.
const old_rows: Sql = """
  do $$ begin
  insert into account (name, role) values ('Quinn', 'quality'), ('Polar Freight', 'custodian');
  insert into product values (default, 'Insulin', 2, 8, 900, 600);
  insert into shipment values
    (default, 'S-1', 1, '2027-02-01 00:15Z', '2027-02-01 00:15Z', 2, 8, 900, 600, 'within_budget',
      900, 0, 0, 0, 2, 'released', false),
    (default, 'S-2', 1, '2027-02-01 00:15Z', '2027-02-01 00:15Z', 2, 8, 900, 600, 'within_budget',
      900, 0, 0, 0, 2, 'released', false),
    (default, 'S-3', 1, null, '2027-02-01 00:00Z', 2, 8, 900, 600, 'incomplete',
      0, 0, 0, 0, 0, null, false);
  insert into leg values
    (default, 1, 3, '2027-02-01 00:00Z', '2027-02-01 00:15Z', 900, 0, 0),
    (default, 2, 3, '2027-02-01 00:00Z', '2027-02-01 00:15Z', 900, 0, 0),
    (default, 3, 3, '2027-02-01 00:00Z', null, 0, 0, 0);
  insert into reading values (1, '2027-02-01 00:15Z', 5), (2, '2027-02-01 00:15Z', 5);
  insert into decision values
    (default, 1, 'rejected', '', 2, now(), 2, 2, 8, 900, 600, 'within_budget', 900, 0, 0, 0),
    (default, 2, 'released', '', 2, now(), 2, 2, 8, 900, 600, 'within_budget', 900, 0, 0, 0),
    (default, 1, 'released', '', 2, now(), 2, 2, 8, 900, 600, 'within_budget', 900, 0, 0, 0);
  end $$
  """

const late_reading: Sql = """
  do $$ begin
  insert into reading values (2, '2027-02-01 00:15Z', 30);
  update leg set safe_seconds = 0, excursion_seconds = 900 where id = 2;
  update shipment set safe_seconds = 0, excursion_seconds = 900, out_of_range_readings = 1,
    verdict = 'over_budget', revision = 3, needs_review = true
  where id = 2;
  end $$
  """

test "a database from an earlier build opens with the same figures and marks" {
  steps = each(before_setting_aside, before_corrections)
  test_db.run(main.main, steps, inserts: [old_rows, late_reading], () => {
    expected: List<(Str, List<F64>, Str)> = [
      (
        "within_budget",
        [15, 0, 0],
        `{"revision":2,"decision":"released","decision_id":3,"needs_review":false}`,
      ),
      (
        "over_budget",
        [0, 15, 0],
        `{"revision":3,"decision":"released","decision_id":2,"needs_review":true}`,
      ),
      (
        "incomplete",
        [0, 0, 0],
        `{"revision":0,"decision":null,"decision_id":null,"needs_review":false}`,
      ),
    ]
    lee = scenes.enroll("Lee", "quality").client
    for i, (verdict, totals, standing) in expected {
      shipment = lee.get("/shipments/{i + 1}")
      expect shipment.text_at("assessment.verdict") == verdict and minutes(shipment) == totals
      expect shipment.json_at("standing") == standing
      expect shipment.int_at("assessment.set_aside_out_of_range") == 0
      expect shipment.json_at("assessment.readings_refused") == "false"
      expect shipment.int_at("assessment.corrections") == 0

      // Working it all out again finds nothing new.
      expect lee.post("/shipments/{i + 1}/adopt-limits", "").body == shipment.body
    }

    past = lee.get("/shipments/2/decisions")
    expect past.int_at("items.0.assessment.set_aside_out_of_range") == 0
    expect past.json_at("items.0.assessment.readings_refused") == "false"
    expect past.int_at("items.0.assessment.corrections") == 0
    expect requests.decide(lee, 1, "rejected", 2, replaces: 3).status() == 201

    expect listed_flags(lee.get("/legs/2/readings"), "voided") == [false, false]
    expect requests.correct(lee, 2, 3, requests.void(2, [(15, 30)])).status() == 201
    expect minutes(lee.get("/shipments/2")) == [15, 0, 0]
  })
}

// An account, a product, a shipment and a correction, each with a single space as its text.
const blank_rows: Sql = """
  do $$ begin
  insert into account (name, role) values (' ', 'quality');
  insert into product values (default, ' ', 2, 8, 900, 600);
  insert into shipment (reference, product_id, assessed_until, min_celsius, max_celsius,
    max_gap_seconds, budget_seconds, revision, corrections)
  values (' ', 1, '2027-02-01 00:00Z', 2, 8, 900, 600, 1, 1);
  insert into account (name, role) values (' ', 'custodian');
  insert into leg values (default, 1, 3, '2027-02-01 00:00Z', null, 0, 0, 0);
  insert into correction (shipment_id, kind, reason, corrected_by, revision, legs_before)
  values (1, 'undo_delivery', ' ', 2, 0, '[]');
  end $$
  """

test "blank text that an earlier build stored is listed, and its records work as before" {
  test_db.run(main.main, before_blanks_were_refused, inserts: [blank_rows], () => {
    lee = scenes.enroll("Lee", "quality").client
    token = scenes.admin().post("/accounts/3/token", "").text_at("token")
    carrier = scenes.Account { id: 3, client: scenes.with_token("carrier", token) }

    expect carrier.client.get("/legs?reference=%20").int_at("items.0.id") == 1
    expect carrier.upload(1, [(0, 5), (10, 5)]).status() == 200
    expect requests.correct(lee, 1, 2, requests.void(1, [(10, 5)])).status() == 201
    expect requests.decide(lee, 1, "rejected", 3).status() == 201
    expect lee.put("/products/1/limits", requests.chilled()).status() == 200
    for (path, field) in [
      ("/accounts", "1.name"),
      ("/products", "0.name"),
      ("/shipments", "0.reference"),
      ("/shipments/1/corrections", "0.reason"),
      ("/reports/budget-use", "0.custodian_name"),
    ] {
      expect lee.get(path).text_at("items.{field}") == " "
    }
  })
}
