// What a correction can ask for, as its request has it. correcting.stet checks the fields, and then
// journey.stet or voiding.stet works out the effect.
import json { Json }
import time { Timestamp }
import ./readings { LoggedReading }

pub data MoveStart { leg_id: Int, at: Timestamp }
pub data MoveDelivery { at: Timestamp }
pub data InsertLeg { custodian_id: Int, at: Timestamp }
pub data RemoveLeg { leg_id: Int }
pub data ChangeCustodian { leg_id: Int, custodian_id: Int }
pub data OnReadings { leg_id: Int, readings: List<LoggedReading> }

pub type Change =
  | move_start(MoveStart)
  | move_delivery(MoveDelivery)
  | undo_delivery
  | insert_leg(InsertLeg)
  | remove_leg(RemoveLeg)
  | change_custodian(ChangeCustodian)
  | void(OnReadings)
  | restore(OnReadings)

pub Change is Json { tag = :member("kind") }

// ## The fields that several kinds have
// Each is checked and recorded in the same way, whatever the kind.

pub fn Change.at(self) -> Timestamp? {
  match self {
    :move_start(fields) => fields.at
    :move_delivery(fields) => fields.at
    :insert_leg(fields) => fields.at
    :undo_delivery | :remove_leg(_) | :change_custodian(_) | :void(_) | :restore(_) => none
  }
}

pub fn Change.custodian_id(self) -> Int? {
  match self {
    :insert_leg(fields) => fields.custodian_id
    :change_custodian(fields) => fields.custodian_id
    :move_start(_) | :move_delivery(_) | :undo_delivery | :remove_leg(_) | :void(_) | :restore(_) =>
      none
  }
}

pub fn Change.leg_id(self) -> Int? {
  match self {
    :move_start(fields) => fields.leg_id
    :remove_leg(fields) => fields.leg_id
    :change_custodian(fields) => fields.leg_id
    :void(fields) | :restore(fields) => fields.leg_id
    :move_delivery(_) | :undo_delivery | :insert_leg(_) => none
  }
}
