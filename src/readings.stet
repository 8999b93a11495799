// Custodians upload the readings of their own legs, in any order and as late as they like.
import error
import json { Json }
import sql { Row }
import time { Timestamp }
import server/db { Page, Tx }
import server/http { MaybeStaff }
import server/owned
import server/row
import server/verbs { Verbs }
import ./access { Custodian }
import ./assessing
import ./custody { Leg }
import ./instants
import ./timeline { Celsius }

pub fn add_routes(edit router: http.Router<Text>) {
  router.query("GET /legs/:id/readings", list_readings)
  router.with(http.Options { max_body: 2_000_000 }, uploads => {
    uploads.change("POST /legs/:id/readings", upload)
  })
}

data Reading is Json, Row { at: Timestamp, celsius: Celsius }

fn list_readings(
  user: MaybeStaff<Text>,
  edit tx: Tx,
  id: Int,
  paging: owned.Wanted<1000>,
) -> Page<Reading> {
  legs = access.visible_legs(user)
  _ = error.found(tx.find<Leg>(legs, id))
  tx.page<Reading>(access.readings_on(legs).where("leg_id = {id}"), "at, celsius", paging.page())
}

data Upload is Json { readings: List<Reading> }
data Uploaded is Json { added: Int, repeated: Int }
data NewReading is Row { leg_id: Int, at: Timestamp, celsius: Celsius }

// Both ends count, so the two custodians may each have a reading at the moment of a handover.
fn admit_reading(leg: Leg, field: Str, reading: Reading) -> NewReading {
  at = instants.timestamp(instants.reported(field, reading.at))
  is_inside = leg.started_at <= at <= (leg.ended_at else at)
  new = NewReading { leg_id: leg.id, at, celsius: reading.celsius }
  error.check_field(field, if is_inside { new } else { none }, "is outside this leg")
}

fn upload(custodian: Custodian, edit tx: Tx, id: Int, batch: Upload) -> Uploaded {
  own = access.lock_own_leg(custodian, edit tx, id)

  // This is read under the lock, since a handover may have just ended the leg.
  leg = row.required(tx.find<Leg>(own.locked.legs(), id))
  var new = List<NewReading>()
  for i, reading in batch.readings { new.push(admit_reading(leg, "readings[{i}].at", reading)) }

  added = tx.insert_all_new_and_count(own.readings(), "leg_id, at, celsius", new)
  if added > 0 { assessing.reassess(edit tx, own.locked) }
  Uploaded { added, repeated: new.size - added }
}
