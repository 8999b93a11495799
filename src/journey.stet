// The rules for correcting a shipment's custody.
import error { Sentence }
import ./changes { Change }
import ./exposure { Custody }
import ./instants
import ./timeline { Instant }

pub const max_legs = 100

// A leg that's being inserted has no id yet.
pub data Turn { leg_id: Int?, custodian_id: Int, start: Instant }

// Each turn ends as the next begins, and the last on delivery.
pub data Journey { turns: List<Turn>, delivered_at: Instant? }

pub fn Journey.end_of(self, index: Int) -> Instant? {
  @turns.get(index + 1)?.start else @delivered_at
}

pub fn Journey.index_of(self, leg_id: Int) -> Int? {
  @turns.find_where(turn => turn.leg_id == leg_id)
}

pub fn Journey.custody(self) -> Custody {
  Custody { leg_starts: @turns.map(turn => turn.start), delivered_at: @delivered_at }
}

fn Journey.index_of_known(self, leg_id: Int) -> Int {
  claim @turns.get(result) is some(turn) and turn.leg_id == leg_id

  @index_of(leg_id) else panic("a change only names one of the journey's legs")
}

// Every leg lasts at least a second.
fn Journey.is_in_order(self) -> Bool {
  every i in 0..@turns.size {
    if @end_of(i) is some(end) { @turns[i].start < end } else { true }
  }
}

// In order of precedence.
pub table Refusal    | code: Sentence       | message: Sentence {
  not_delivered      | "not_delivered"      | "The shipment hasn't been delivered."
  first_leg          | "first_leg"          | "The first leg can't be removed."
  leg_has_readings   | "leg_has_readings"   | "That leg has its custodian's readings."
  out_of_order       | "out_of_order"       | "Each leg has to last at least a second, and lie within the journey."
  too_many_legs      | "too_many_legs"      | "A shipment can have {max_legs} legs."
  nothing_to_correct | "nothing_to_correct" | "That wouldn't change anything."
}

pub fn Refusal.conflict(self) -> error.Error { error.conflict(@message, code: @code) }

// The change's fields have to have been checked. `with_readings` has the id of each leg that has
// any.
pub fn Journey.corrected(self, change: Change, with_readings: [Int]) -> Journey {
  // No reading is lost or passes to another custodian, whatever the change.
  claim if succeeds {
    every was in @turns {
      if was.leg_id is some(id) and with_readings.has(id) {
        any turn in result.turns {
          turn.leg_id == was.leg_id and turn.custodian_id == was.custodian_id
        }
      }
    }
  }

  // There's still a first leg, none lasts less than a second, and something has changed.
  claim if succeeds {
    result != self
      and result.turns.size <= 100
      and result.turns.first()?.leg_id == @turns.first()?.leg_id
      and (every i in 1..result.turns.size { result.turns[i - 1].start < result.turns[i].start })
      and (if result.turns.last() is some(last) and result.delivered_at is some(end) {
        last.start < end
      })
  }

  var next = copy self
  match change {
    :move_start(moved) => next.turns[@index_of_known(moved.leg_id)].start = instants.of(moved.at)
    :move_delivery(moved) => {
      if @delivered_at is none { fail Refusal.not_delivered }
      next.delivered_at = instants.of(moved.at)
    }
    :undo_delivery => {
      if @delivered_at is none { fail Refusal.not_delivered }
      next.delivered_at = none
    }
    :insert_leg(new) => {
      start = instants.of(new.at)
      before = @turns.find_last_where(turn => turn.start <= start) else fail Refusal.out_of_order
      next.turns.insert(before + 1, Turn { leg_id: none, custodian_id: new.custodian_id, start })
    }
    :remove_leg(removed) => {
      index = @index_of_known(removed.leg_id)
      if index == 0 { fail Refusal.first_leg }
      if with_readings.has(removed.leg_id) { fail Refusal.leg_has_readings }
      _ = next.turns.remove(index)
    }
    :change_custodian(given) => {
      if with_readings.has(given.leg_id) { fail Refusal.leg_has_readings }
      next.turns[@index_of_known(given.leg_id)].custodian_id = given.custodian_id
    }
    :void(_) | :restore(_) => {}  // These don't correct custody.
  }

  if not next.is_in_order() { fail Refusal.out_of_order }
  if next.turns.size > max_legs { fail Refusal.too_many_legs }
  if next == self { fail Refusal.nothing_to_correct }
  next
}
