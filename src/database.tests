// Sends the database statements that no route does, to see that it keeps its rules by itself.
import keys
import sql
import server/scenarios
import server/test_db
import ./companies { Company }
import ./requests { all_safe }
import ./scenes { test_keys, with_company, with_little_room }

with scenarios, Keys, keys.KeyChecks = test_keys()

// Returns why the database refused these statements, in a transaction at the server's level. Unless
// it's from an old copy, that reads the voided readings, as the server's do.
fn refusal_of_all(statements: [sql.Statement], is_old_copy: Bool = false) -> Text {
  with db.Pool = db.new_pool(), db.Db = test_db.of_scene() {
    db.read_committed(tx => {
      if not is_old_copy { _ = tx.one<Int>("select count(*) from voiding") }
      for statement in statements { tx.execute(statement) }
      _ = tx.one<Int>("select 1")  // This sends the writes, so another can come before the commit.
    }) catch e {
      return "{e.detail()}"
    }
  }

  "it was accepted"
}

fn refusal(statement: sql.Statement) -> Text { refusal_of_all([statement]) }

test "the database refuses what no route should ever do" {
  with_company(company => {
    id = company.delivered([(0, 5)])
    company.release(id)

    expect refusal("update reading set celsius = 6").contains("reading_is_final")
    expect refusal("delete from reading").contains("reading_is_kept")
    expect refusal("update decision set note = 'x'").contains("decision_is_final")
    expect refusal("delete from decision").contains("decision_is_kept")

    // The library refuses these without naming a rule.
    expect refusal("truncate reading") == "it failed"
      and refusal("truncate decision") == "it failed"

    expect refusal("update shipment set verdict = 'within_budget'")
      .contains("safe_only_if_complete")
    expect refusal("update shipment set decision = 'rejected'")
      .contains("standing_follows_decisions")
    expect refusal("update shipment set revision = revision + 1")
      .contains("standing_follows_decisions")
    expect refusal("""
      insert into decision
      select 99, shipment_id, outcome, note, 1, decided_at, revision, min_celsius, max_celsius,
        max_gap_seconds, budget_seconds, verdict, safe_seconds, excursion_seconds, unknown_seconds,
        out_of_range_readings
      from decision
      """)
      .contains("only_quality_decides")
  })
}

// Leg 1 runs from minute 0 to 20, with readings at both ends, and leg 2 is open.
fn Company.handed_over(self) -> Int {
  id = @ship()
  expect @carrier.upload(@leg(id), [(0, 5), (10, 9), (20, 5)]).status() == 200
  expect @hand_over(id, @warehouse, 20).int_at("id") == 2
  id
}

test "the database keeps a leg that has readings, and its custodian" {
  with_company(company => {
    _ = company.handed_over()
    expect refusal("update leg set custodian_id = 5 where id = 1")
      .contains("readings_keep_their_custodian")
    expect refusal("delete from leg where id = 1").contains("reading_leg_id_fkey")
    expect refusal("update leg set custodian_id = 4 where id = 2") == "it was accepted"
  })
}

test "the database keeps the legs following one another, from the start to the delivery" {
  with_company(company => {
    _ = company.handed_over()
    statements: List<sql.Statement> = [
      "update leg set started_at = started_at + interval '1 second' where id = 2",
      "update leg set started_at = started_at - interval '1 second' where id = 2",
      "update leg set ended_at = ended_at - interval '1 second' where id = 1",
      "update leg set ended_at = '2027-02-01 00:30Z' where id = 2",
      "update shipment set delivered_at = '2027-02-01 00:30Z'",
      "delete from leg where id = 2",
      """
        insert into shipment
          (reference, product_id, assessed_until, min_celsius, max_celsius, max_gap_seconds, budget_seconds)
        values ('with no leg', 1, now(), 2, 8, 900, 0)
        """,
    ]
    for statement in statements {
      expect refusal(statement).contains("legs_follow_one_another")
    }
  })
}

test "the database keeps the shares adding up to the totals" {
  with_company(company => {
    _ = company.handed_over()
    statements: List<sql.Statement> = [
      "update shipment set safe_seconds = safe_seconds + 1",
      "update shipment set excursion_seconds = 0",
      "update shipment set unknown_seconds = unknown_seconds + 1",
      "update leg set safe_seconds = excursion_seconds, excursion_seconds = 0 where id = 1",
    ]
    for statement in statements { expect refusal(statement).contains("shares_add_up") }
  })
}

test "the database keeps each second counted once, and the verdict in step" {
  with_company(company => {
    _ = company.handed_over()
    transactions: List<List<sql.Statement>> = [
      // One custodian's excursion is charged to the next.
      ["update leg set excursion_seconds = 600"],
      // The sums are right, but a share is negative.
      [
        "update leg set safe_seconds = 1, excursion_seconds = 1199 where id = 1",
        "update leg set safe_seconds = -1, excursion_seconds = 1 where id = 2",
      ],
      // A delivery is saved with no new totals.
      [
        "update leg set ended_at = '2027-02-01 00:30Z' where id = 2",
        "update shipment set delivered_at = '2027-02-01 00:30Z', assessed_until = '2027-02-01 00:30Z'",
      ],
      ["update shipment set assessed_until = '2027-02-01 00:30Z'"],
    ]
    for statements in transactions {
      expect refusal_of_all(statements).contains("every_second_is_counted")
    }

    expect refusal("update shipment set verdict = 'over_budget', revision = revision + 1")
      .contains("verdict_follows_figures")
    expect refusal("update shipment set budget_seconds = 1199, revision = revision + 1")
      .contains("verdict_follows_figures")
  })
}

// Makes a marked decision again, under the next revision but on the old figures, to clear the mark.
fn decided_again() -> List<sql.Statement> {
  [
    """
      insert into decision
      select 99, shipment_id, outcome, note, decided_by, decided_at, revision + 1, min_celsius,
        max_celsius, max_gap_seconds, budget_seconds, verdict, safe_seconds, excursion_seconds,
        unknown_seconds, out_of_range_readings
      from decision
      """,
    "update shipment set needs_review = false",
  ]
}

test "the database lets no figure change behind a decision" {
  with_company(company => {
    id = company.handed_over()
    company.release(id)
    transactions: List<List<sql.Statement>> = [
      ["update shipment set out_of_range_readings = 2"],
      ["update shipment set max_celsius = 9"],
      ["update shipment set revision = revision - 1"],
      [
        "update leg set safe_seconds = 1200, excursion_seconds = 0 where id = 1",
        "update shipment set safe_seconds = 1200, excursion_seconds = 0",
      ],
    ]
    for statements in transactions {
      expect refusal_of_all(statements).contains("new_figures_raise_the_revision")
    }

    _ = company.carrier.upload(company.leg(id), [(5, 9), (15, 9)])
    expect refusal_of_all(decided_again()).contains("decision_is_on_current_figures")
  })
}

test "the database ties the set-aside count to a revision, and a decision to that count" {
  with_company(company => {
    id = company.handed_over()
    expect refusal("update shipment set set_aside_out_of_range = 1")
      .contains("set_aside_raises_the_revision")

    company.release(id)
    _ = company.carrier.upload(company.leg(id), [(25, 30)])
    expect refusal_of_all(decided_again()).contains("decision_is_on_current_set_aside")
  })
}

test "the database keeps a refusal for good, and never beside a verdict of within budget" {
  with_little_room(company => {
    id = company.delivered(all_safe)
    expect refusal("update shipment set readings_refused = true, revision = revision + 1")
      .contains("verdict_follows_figures")

    // This leaves it incomplete, so that only the flag is left to change.
    _ = company.quinn.put("/products/1/limits", requests.chilled().replace("900", "600"))
    _ = company.quinn.post("/shipments/{id}/adopt-limits", "")
    expect refusal("update shipment set readings_refused = true")
      .contains("refusal_stays_and_raises_the_revision")

    company.release(id)
    expect company.carrier.upload(company.leg(id), [(5, 30)]).status() == 409
    expect refusal("update shipment set readings_refused = false, revision = revision + 1")
      .contains("refusal_stays_and_raises_the_revision")
    expect refusal_of_all(decided_again()).contains("decision_is_on_current_refusal")
  })
}

test "the database keeps each correction as quality staff made it, and has it mark a decision" {
  with_company(company => {
    id = company.delivered([(60, 5)])
    company.release(id)
    expect company.correct(id, requests.undo_delivery()).status() == 201
    expect refusal("update correction set reason = 'x'").contains("correction_is_final")
    expect refusal("delete from correction").contains("correction_is_kept")
    expect refusal_of_all(decided_again()).contains("decision_is_on_current_corrections")

    counted: sql.Statement = "update shipment set corrections = 2"
    expect refusal(corrected_by(2)).contains("corrections_are_counted")
    expect refusal_of_all([corrected_by(2), counted]).contains("correction_raises_the_revision")
    expect refusal_of_all([corrected_by(3), counted]).contains("only_quality_corrects")

    expect company.correct(id, requests.void(company.leg(id), [(60, 5)])).status() == 201
    expect refusal("update corrected_reading set celsius = 6")
      .contains("corrected_reading_is_final")
    expect refusal("delete from corrected_reading").contains("corrected_reading_is_kept")
  })
}

fn corrected_by(account_id: Int) -> sql.Statement {
  """
    insert into correction (shipment_id, kind, reason, corrected_by, revision, legs_before)
    values (1, 'undo_delivery', 'x', {account_id}, 99, '[]')
    """
}

test "the database takes a reading, or a change to a leg or a figure, only from a build that voids" {
  with_company(company => {
    _ = company.handed_over()
    statements: List<sql.Statement> = [
      "insert into reading values (1, '2027-02-01 00:01Z', 5)",
      "update leg set custodian_id = 4 where id = 2",
      "update shipment set out_of_range_readings = 2, revision = revision + 1",
    ]
    for statement in statements {
      expect refusal_of_all([statement], is_old_copy: true) == "it failed"
      expect refusal(statement) == "it was accepted"
    }
  })
}

// ## The summary at the top of database.stet

const source: Str = embed "database.stet"

// Each item of the summary begins with the names that it's about.
fn names_in_summary() -> Set<Text> {
  var names = Set<Text>()
  for line in source.cut_text("\nimport ").0.lines() {
    item = line.strip_prefix("// - ") else continue
    for name in item.cut(':').0.split(',') { names.add(name.trim()) }
  }

  names
}

test "the summary names just the tables and the rules that the database has" {
  with_company(_ => {
    // The library has tables of its own, and numbers the triggers of each of its rules.
    rows = test_db.rows("""
      select tablename::text from pg_tables
      where schemaname = current_schema() and tablename !~ '^(st_|acted_once)'
      union
      select regexp_replace(tgname, '^st_rule_(.*)_[0-9]+$', '\\1') from pg_trigger
      where not tgisinternal
      """)
    expect Set.of(rows.filter_map(row => row[0])) == names_in_summary()
  })
}
