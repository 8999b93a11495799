// Reads and writes a shipment's legs. Code that touches the database uses `Leg`. The rules work in
// whole seconds, and each is given only what it needs:
// - `Journey` is all of the legs, each as a `Turn`, for correcting them. While that's being done it
//   may be out of order, or have a leg with no id yet.
// - `Custody` is a journey's times alone, and is always in order. Exposure is worked out from that,
//   so who held the shipment can't affect a figure.
// - `LegTimes` is one leg's start and end, which say whether a reading is set aside.
import json { Json }
import sql { Row }
import time { Timestamp }
import server/db { Tx }
import server/row
import ./access { Legs, Locked }
import ./exposure { Totals }
import ./instants
import ./journey { Journey, Turn }
import ./setting_aside { LegTimes }

pub data Leg is Row {
  id: Int,
  shipment_id: Int,
  custodian_id: Int,
  started_at: Timestamp,
  ended_at: Timestamp?,
  totals: Totals,
}

pub Leg is Json { writes_null = true }

pub fn Leg.times(self) -> LegTimes {
  LegTimes { start: instants.of(@started_at), end: @ended_at.map(end => instants.of(end)) }
}

pub fn Leg.sets_aside(self, at: Timestamp) -> Bool { @times().sets_aside(instants.of(at)) }

pub fn in_time_order(edit tx: Tx, rows: sql.Rows<Legs>) -> List<Leg> {
  tx.all<Leg>("select * from {rows} order by started_at")
}

// Takes all of one shipment's legs, in time order.
pub fn journey_of(legs: [Leg]) -> Journey {
  last = legs.last() else panic("a shipment always has its first leg")
  Journey {
    turns: legs.map(leg => Turn {
      leg_id: leg.id,
      custodian_id: leg.custodian_id,
      start: leg.times().start,
    }),
    delivered_at: last.times().end,
  }
}

// Returns the new leg's id.
pub fn insert(edit tx: Tx, locked: Locked, custodian_id: Int, times: LegTimes) -> Int {
  row.required(tx.execute_one<Int>("""
    insert into {locked.legs()} (shipment_id, custodian_id, started_at, ended_at)
    values ({locked.shipment_id}, {custodian_id}, {instants.timestamp(times.start)},
      {times.end.map(end => instants.timestamp(end))})
    returning id
    """))
}

// Makes the stored legs those of the journey, and returns the id of the one that it inserted, if
// any. The database never has two open legs, so a removal is saved first and an insertion last.
pub fn save_journey(edit tx: Tx, locked: Locked, stored: [Leg], next: Journey) -> Int? {
  for leg in stored {
    if next.index_of(leg.id) is none { tx.delete(locked.legs(), leg) }
  }

  for leg in stored {
    index = next.index_of(leg.id) else continue
    tx.save(locked.legs(), leg, Leg {
      ..leg,
      custodian_id: next.turns[index].custodian_id,
      started_at: instants.timestamp(next.turns[index].start),
      ended_at: next.end_of(index).map(end => instants.timestamp(end)),
    })
  }

  index = try next.turns.find_where(turn => turn.leg_id is none)
  turn = next.turns[index]
  insert(edit tx, locked, turn.custodian_id, LegTimes {
    start: turn.start,
    end: next.end_of(index),
  })
}
