// Custodians upload the readings of their own legs, in any order and as late as they like.
import error
import json { Json }
import settings
import sql { Row }
import time { Timestamp }
import server/db { Page, Tx }
import server/http { MaybeStaff }
import server/owned
import server/row
import server/verbs { Verbs }
import ./access { Bearer, Custodian, Locked, OwnLeg }
import ./assessing
import ./instants
import ./leg_rows { Leg }
import ./lists
import ./timeline { Celsius }

pub const upload_options = http.Options { ..assessing.route_options, max_body: 2_000_000 }

pub fn add_routes(edit router: http.Router<Bearer>) {
  router.query("GET /legs/:id/readings", list_readings)
  router.with(upload_options, uploads => { uploads.change("POST /legs/:id/readings", upload) })
}

// A reading as requests, rows and replies have it. The calculation uses a `timeline.Reading`, whose
// time is in whole seconds.
pub data LoggedReading is Json, Row { at: Timestamp, celsius: Celsius }

// Returns it as it's stored. `index` is its position in the request's `readings`.
pub fn LoggedReading.admitted(self, index: Int) -> LoggedReading {
  LoggedReading { ..self, at: instants.timestamp(instants.reported("readings[{index}].at", @at)) }
}

data Listed is Json { at: Timestamp, celsius: Celsius, set_aside: Bool, voided: Bool }

fn list_readings(
  user: MaybeStaff<Bearer>,
  edit tx: Tx,
  id: Int,
  paging: owned.Wanted<1000>,
  request: http.Request,
) -> Page<Listed> {
  wanted = lists.page_wanted(request, paging)
  legs = access.visible_legs(user)
  leg = error.found(tx.find<Leg>(legs, id))
  rows = access.readings_on(legs).where("leg_id = {id}")
  page = tx.page<LoggedReading>(rows, "at, celsius", wanted)
  voided = Set.of(tx.all<LoggedReading>("""
    select at, celsius from {access.voided_on(legs)}
    where leg_id = {id} and at between {page.items.first()?.at} and {page.items.last()?.at}
    """))
  items = page.items.map(reading => Listed {
    at: reading.at,
    celsius: reading.celsius,
    set_aside: leg.sets_aside(reading.at),
    voided: voided.has(reading),
  })

  Page { items, next: page.next }
}

data Upload is Json { readings: List<LoggedReading> }
data Uploaded is Json { added: Int, repeated: Int, set_aside: Int }
data NewReading is Row { leg_id: Int, at: Timestamp, celsius: Celsius }

// Each change reads all of a shipment's readings, so there has to be a limit. The smaller one keeps
// a single leg from using it all.
pub data Quotas { per_shipment: Int = 250_000, per_leg: Int = 100_000 }

data Counts is Row { in_shipment: Int, in_leg: Int }

type NoRoom {}

fn check_quotas(edit tx: Tx, locked: Locked, leg_id: Int, quotas: Quotas) {
  counts = row.required(tx.one<Counts>("""
    select count(*) as in_shipment, count(*) filter (where leg_id = {leg_id}) as in_leg
    from {locked.readings()}
    """))
  if counts.in_leg > quotas.per_leg or counts.in_shipment > quotas.per_shipment { fail NoRoom {} }
}

// Returns how many of them weren't repeats.
fn insert_new(edit tx: Tx, own: OwnLeg, readings: [NewReading]) -> Int {
  tx.insert_all_new_and_count(own.readings(), "leg_id, at, celsius", readings)
}

// Repeats take no room, so the quotas can only be checked once the readings are in.
fn store(edit tx: Tx, own: OwnLeg, leg: Leg, new: [NewReading], quotas: Quotas) -> Uploaded {
  set_aside = insert_new(edit tx, own, new.filter(reading => leg.sets_aside(reading.at)))
  added =
    set_aside + insert_new(edit tx, own, new.filter(reading => not leg.sets_aside(reading.at)))
  if added > 0 { check_quotas(edit tx, own.locked, leg.id, quotas) }
  Uploaded { added, repeated: new.size - added, set_aside }
}

fn upload(custodian: Custodian, edit tx: Tx, id: Int, batch: Upload) -> http.Attempt<Uploaded> {
  own = access.lock_own_leg(custodian, edit tx, id)

  // This is read under the lock, since a handover may have just ended the leg.
  leg = row.required(tx.find<Leg>(own.locked.legs(), id))
  var new = List<NewReading>()
  for i, reading in batch.readings {
    new.push(NewReading { leg_id: id, at: reading.admitted(i).at, celsius: reading.celsius })
  }

  quotas = settings.Given<Quotas>.get()
  uploaded = tx.savepoint(nested => store(edit nested, own, leg, new, quotas)) catch NoRoom(_) {
    // The readings are undone. This refusal is returned, since a failure would undo its mark too.
    assessing.reassess(edit tx, own.locked, :no_room)
    return :refused(
      error.conflict(
        "A leg can have {quotas.per_leg} readings, and a shipment {quotas.per_shipment}.",
        code: "too_many_readings",
      )
    )
  }

  if uploaded.added > 0 { assessing.reassess(edit tx, own.locked, :new_readings) }
  :passed(uploaded)
}
