// Writes as a copy from before corrections does, if it's left running through an upgrade.
// slow/old_copies.py does so with the real builds.
import error
import keys
import random { Rng }
import sql { Row }
import time { Timestamp }
import server/db { Tx }
import server/row
import server/scenarios
import server/test_db
import ./companies { Company }
import ./exposure { Custody }
import ./instants
import ./requests { moment }
import ./scenes { test_keys, with_company }
import ./timeline { Celsius, Limits, Reading }

with scenarios, Keys, keys.KeyChecks = test_keys()

// Each is to shipment 1. An upload is of 5 °C, to its first leg, and a handover is to the carrier.
type Write = upload(minute: Int) | hand_over(minute: Int) | deliver(minute: Int) | adopt_limits

data LegRow is Row { id: Int, started_at: Timestamp, ended_at: Timestamp? }
data ReadingRow is Row { at: Timestamp, celsius: Celsius }

// It counts the readings that are voided or from before their leg, and saves only what differs.
fn reassess_as_old_copy(edit tx: Tx) {
  limits = row.required(tx.one<Limits>("select * from shipment"))
  legs = tx.all<LegRow>("select * from leg order by started_at")
  readings = tx.all<ReadingRow>(
    "select at, celsius from reading join leg on leg.id = leg_id where at <= coalesce(ended_at, at)"
  ).map(stored => Reading { at: instants.of(stored.at), celsius: stored.celsius })
  custody = Custody {
    leg_starts: legs.map(leg => instants.of(leg.started_at)),
    delivered_at: legs[legs.size - 1].ended_at.map(end => instants.of(end)),
  }

  if not custody.covers(readings) { fail error.other("the real one panics") }

  found = exposure.assess(readings, limits, custody)
  for i, share in found.shares {
    tx.execute("""
      update leg set safe_seconds = {share.safe_seconds}, unknown_seconds = {share.unknown_seconds}
      where id = {legs[i].id}
        and (safe_seconds, unknown_seconds) <> ({share.safe_seconds}, {share.unknown_seconds})
      """)
  }

  (safe, unknown) = (found.totals.safe_seconds, found.totals.unknown_seconds)
  tx.execute("""
    update shipment set safe_seconds = {safe}, unknown_seconds = {unknown}, verdict = {found.verdict},
      assessed_until = {instants.timestamp(found.until)}, revision = revision + 1
    where (safe_seconds, unknown_seconds, verdict) <> ({safe}, {unknown}, {found.verdict})
    """)
}

// Returns whether it was saved.
fn Company.write_through_old_copy(self, write: Write) -> Bool {
  with db.Pool = db.new_pool(), db.Db = test_db.of_scene() {
    db.read_committed(tx => {
      match write {
        :upload(minute) =>
          tx.execute("insert into reading values (1, {moment(minute)}, 5) on conflict do nothing")
        :hand_over(minute) => {
          tx.execute("update leg set ended_at = {moment(minute)} where ended_at is null")
          tx.execute("""
            insert into leg (shipment_id, custodian_id, started_at)
            values (1, {@carrier.id}, {moment(minute)})
            """)
        }
        :deliver(minute) => {
          tx.execute("update leg set ended_at = {moment(minute)} where ended_at is null")
          tx.execute("update shipment set delivered_at = {moment(minute)}")
        }
        :adopt_limits => {}
      }

      reassess_as_old_copy(edit tx)
    }) catch _ {
      return false
    }
  }

  true
}

// It has readings at minutes 0, 15, 30 and 45, and the middle two are voided.
fn Company.ship_with_a_gap(self) -> Int {
  id = @ship()
  expect @carrier.upload(1, [(0, 5), (15, 5), (30, 5), (45, 5)]).status() == 200
  expect @correct(id, requests.void(1, [(15, 5), (30, 5)])).status() == 201
  id
}

test "an upload through an old copy can't hide the gap that voided readings left" {
  with_company(company => {
    id = company.ship_with_a_gap()
    _ = company.deliver(id, 45)
    expect company.verdict_and_minutes(id) == ("incomplete", [0, 0, 45])

    before = company.everything(id)
    expect not company.write_through_old_copy(:upload(1)) and company.everything(id) == before
    expect company.carrier.upload(1, [(1, 5)]).status() == 200
    expect company.verdict_and_minutes(id) == ("incomplete", [1, 0, 44])
  })
}

test "nor can a handover, a delivery or new limits" {
  write: Write = each(Write.hand_over(45), Write.deliver(45), Write.adopt_limits)
  with_company(company => {
    id = company.ship_with_a_gap()
    before = company.everything(id)
    expect not company.write_through_old_copy(write) and company.everything(id) == before
    expect company.verdict_and_minutes(id) == ("incomplete", [0, 0, 45])
  })
}

// From minute -5 to 50, in steps of five, so that readings often repeat or fall outside their leg.
fn draw_minute(edit rng: Rng) -> Int { rng.below(12) * 5 - 5 }

test "whichever copy saves a write, the figures are those that today's rules give" (seed: u64) {
  set_time_limit(5m)
  with_company(company => {
    var rng = random.new(seed)
    id = company.ship()
    for _ in 0..25 {
      minute = draw_minute(edit rng)
      _ = match rng.below(6) {
        0 => company.correct(id, requests.void(1, [(minute, 5)]))
        1 => company.correct(id, requests.move_start(1, minute))
        2 => company.correct(id, requests.undo_delivery())
        else => company.carrier.upload(1, [(minute, 5), (draw_minute(edit rng), 5)])
      }

      later = draw_minute(edit rng)
      writes: List<Write> = [:upload(later), :hand_over(later), :deliver(later), :adopt_limits]
      before = company.everything(id)
      was_saved = company.write_through_old_copy(writes[rng.below(writes.size)])
      after = company.everything(id)
      expect was_saved or after == before

      // Working it all out again finds nothing new.
      expect company.quinn.post("/shipments/{id}/adopt-limits", "").status() == 200
      expect company.everything(id) == after
    }
  })
}
