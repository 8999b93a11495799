// Shows the excursions and gaps of a shipment, or of one leg. They aren't stored, so each request
// works them out from the readings.
import error
import json { Json }
import sql
import time { Timestamp }
import server/db { Tx }
import server/http { MaybeStaff, Staff }
import server/verbs { Verbs }
import ./access { Bearer, Legs, Shipments }
import ./assessing
import ./exposure { Spells }
import ./instants
import ./leg_rows
import ./setting_aside { counted }
import ./timeline { Celsius, Limits }

pub fn add_routes(edit router: http.Router<Bearer>) {
  router.with(assessing.route_options, group => {
    group.query("GET /shipments/:id/timeline", show_timeline)
    group.query("GET /legs/:id/timeline", show_leg_timeline)
  })
}

data Gap is Json { started_at: Timestamp, ended_at: Timestamp, seconds: Int }

data Excursion {
  started_at: Timestamp,
  ended_at: Timestamp,
  seconds: Int,
  lowest_celsius: Celsius?,
  highest_celsius: Celsius?,
}

Excursion is Json { writes_null = true }

data Timeline is Json { excursions: List<Excursion>, gaps: List<Gap> }

fn Timeline.of(spells: Spells) -> Timeline {
  Timeline {
    excursions: spells.excursions.map(one => Excursion {
      started_at: instants.timestamp(one.span.start),
      ended_at: instants.timestamp(one.span.end),
      seconds: one.span.end - one.span.start,
      lowest_celsius: one.lowest,
      highest_celsius: one.highest,
    }),
    gaps: spells.gaps.map(span => Gap {
      started_at: instants.timestamp(span.start),
      ended_at: instants.timestamp(span.end),
      seconds: span.end - span.start,
    }),
  }
}

// Another custodian's reading can make a leg's time an excursion, but its temperatures only come
// from the legs in `visible`, whose readings the caller may list.
data OneLeg { id: Int, visible: Set<Int> }

// Returns one leg's timeline, or with none, the whole shipment's. `rows` are all of its legs.
fn load_timeline(
  edit tx: Tx,
  shipment: sql.Rows<Shipments>,
  rows: sql.Rows<Legs>,
  only: OneLeg?,
) -> Timeline {
  limits = error.found(tx.one<Limits>("select * from {shipment}"))
  legs = leg_rows.in_time_order(edit tx, rows)
  stored = assessing.load_readings(edit tx, rows, legs)
  (readings, custody) = (counted(stored), leg_rows.journey_of(legs).custody())
  leg = only
    else return Timeline.of(exposure.spells_of(readings, readings, limits, custody, leg: none))

  shown = counted(stored.filter(one => leg.visible.has(one.leg_id)))
  index = legs.find_where(one => one.id == leg.id) else panic("a leg is one of its shipment's")
  Timeline.of(exposure.spells_of(readings, shown, limits, custody, index))
}

fn show_timeline(staff: Staff<Bearer>, edit tx: Tx, id: Int) -> Timeline {
  shipment = access.shipments(staff).where("id = {id}")
  load_timeline(edit tx, shipment, access.all_legs(staff).where("shipment_id = {id}"), only: none)
}

fn show_leg_timeline(user: MaybeStaff<Bearer>, edit tx: Tx, id: Int) -> Timeline {
  leg = access.visible_leg(user, edit tx, id)
  visible =
    tx.all<Int>("select id from {access.visible_legs(user)} where shipment_id = {leg.shipment_id}")
  load_timeline(edit tx, leg.shipment(), leg.all_legs(), OneLeg { id, visible: Set.of(visible) })
}
