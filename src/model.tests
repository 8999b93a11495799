// A slow, plain model of the whole service, written from README.md and NOTES.md. It keeps only what
// was sent, and works out each figure a minute at a time when it's asked. It must share no code
// with the server, or one slip would change both.
import json { Json }
import ./requests { moment }

// ## What the service shows, with the names that its replies use

pub data Limits is Json {
  min_celsius: F64,
  max_celsius: F64,
  max_gap_seconds: Int,
  budget_seconds: Int,
}

pub data Totals is Json { safe_seconds: Int, excursion_seconds: Int, unknown_seconds: Int }

pub data Assessment is Json {
  limits: Limits,
  verdict: Text,
  totals: Totals,
  out_of_range_readings: Int,
  set_aside_out_of_range: Int,
  readings_refused: Bool,
  corrections: Int,
}

pub data Standing is Json { revision: Int, decision: Text?, decision_id: Int?, needs_review: Bool }

pub data Summary is Json {
  id: Int,
  delivered_at: Moment?,
  assessed_until: Moment,
  has_old_limits: Bool,
  assessment: Assessment,
  standing: Standing,
}

pub data Share is Json { custodian_id: Int, started_at: Moment, ended_at: Moment?, totals: Totals }
pub data Reading is Json { at: Moment, celsius: F64, set_aside: Bool, voided: Bool }
pub data Spell is Json { started_at: Moment, ended_at: Moment, seconds: Int }

pub data Excursion is Json {
  started_at: Moment,
  ended_at: Moment,
  seconds: Int,
  lowest_celsius: F64?,
  highest_celsius: F64?,
}

pub data Timeline is Json { excursions: List<Excursion>, gaps: List<Spell> }
pub data Decision is Json { id: Int, outcome: Text, revision: Int, assessment: Assessment }

pub data PastLeg is Json { custodian_id: Int, started_at: Moment, ended_at: Moment? }
pub data Correction is Json { kind: Text, count: Int?, revision: Int, legs_before: List<PastLeg> }

pub data ReportLine is Json {
  product_id: Int,
  rank: Int,
  custodian_id: Int,
  shipments: Int,
  excursion_seconds: Int,
  unknown_seconds: Int,
}

// ## One shipment
// Times are in minutes, and a reading is a minute and a temperature.

pub data Leg {
  custodian_id: Int,
  start: Int,
  end: Int? = none,
  readings: List<(Int, F64)> = [],
  voided: List<(Int, F64)> = [],
}

pub data Shipment {
  product_id: Int,
  limits: Limits,
  legs: List<Leg>,
  decisions: List<Decision> = [],
  corrections: List<Correction> = [],
  revision: Int = 0,
  has_changed_since_decision: Bool = false,
  has_run_out_of_room: Bool = false,
}

type Condition = safe | excursion | unknown

pub fn Shipment.last_leg(self) -> Leg { @legs[@legs.size - 1] }

fn Leg.is_outside(self, minute: Int) -> Bool { minute < @start or (@end else minute) < minute }

pub fn Leg.set_aside(self) -> List<(Int, F64)> {
  @readings.filter(reading => @is_outside(reading.0))
}

fn Leg.unvoided(self, readings: [(Int, F64)]) -> List<(Int, F64)> {
  readings.filter(reading => not @voided.has(reading))
}

fn Leg.counted(self) -> List<(Int, F64)> {
  @unvoided(@readings).filter(reading => not @is_outside(reading.0))
}

// The ones that count.
fn Shipment.readings(self) -> List<(Int, F64)> { @legs.flat_map(leg => leg.counted()) }

fn Shipment.is_out(self, celsius: F64) -> Bool {
  celsius < @limits.min_celsius or celsius > @limits.max_celsius
}

pub fn Shipment.until(self) -> Int {
  last = @last_leg()
  last.end else max(last.start, @readings().map(reading => reading.0).max() else last.start)
}

// Returns when the last reading before this minute was taken, and the first one after it.
fn Shipment.around(self, minute: Int) -> (Int?, Int?) {
  times = @readings().map(reading => reading.0)
  (times.filter(time => time <= minute).max(), times.filter(time => time > minute).min())
}

// Returns the out-of-range readings that are beside this minute.
fn Shipment.causes(self, minute: Int) -> List<(Int, F64)> {
  (before, after) = @around(minute)
  neighbors = @readings().filter(reading => some(reading.0) == before or some(reading.0) == after)
  neighbors.filter(reading => @is_out(reading.1))
}

fn Shipment.condition(self, minute: Int) -> Condition {
  (before, after) = @around(minute)
  if before is none and after is none { return :unknown }
  end = after else @last_leg().end else return :unknown
  if (end - (before else @legs[0].start)) * 60 > @limits.max_gap_seconds { return :unknown }
  if @causes(minute).is_empty() { :safe } else { :excursion }
}

fn Shipment.totals(self, start: Int, end: Int) -> Totals {
  minutes = List.filled_by(end - start, i => @condition(start + i))
  Totals {
    safe_seconds: 60 * minutes.count(condition => condition == :safe),
    excursion_seconds: 60 * minutes.count(condition => condition == :excursion),
    unknown_seconds: 60 * minutes.count(condition => condition == :unknown),
  }
}

pub fn Shipment.assessment(self) -> Assessment {
  totals = @totals(@legs[0].start, @until())
  verdict = if totals.excursion_seconds > @limits.budget_seconds {
    "over_budget"
  } else if @last_leg().end is not none
      and totals.unknown_seconds == 0
      and not @has_run_out_of_room {
    "within_budget"
  } else {
    "incomplete"
  }

  set_aside = @legs.flat_map(leg => leg.unvoided(leg.set_aside()))
  Assessment {
    limits: @limits,
    verdict,
    totals,
    out_of_range_readings: @readings().count(reading => @is_out(reading.1)),
    set_aside_out_of_range: set_aside.count(reading => @is_out(reading.1)),
    readings_refused: @has_run_out_of_room,
    corrections: @corrections.size,
  }
}

pub fn Shipment.shares(self) -> List<Share> {
  @legs.map(leg => Share {
    custodian_id: leg.custodian_id,
    started_at: moment(leg.start),
    ended_at: leg.end.map(end => moment(end)),
    totals: @totals(leg.start, leg.end else @until()),
  })
}

pub fn Leg.listed_readings(self) -> List<Reading> {
  @readings.sorted_by(reading => reading).map(((minute, celsius)) => Reading {
    at: moment(minute),
    celsius,
    set_aside: @is_outside(minute),
    voided: @voided.has((minute, celsius)),
  })
}

// Returns each spell's start and end.
fn Shipment.spells(self, condition: Condition, from: Int, to: Int) -> List<(Int, Int)> {
  var spells = List<(Int, Int)>(), length = 0
  for minute in from..=to {
    if minute < to and @condition(minute) == condition {
      length += 1
    } else if length > 0 {
      spells.push((minute - length, minute))
      length = 0
    }
  }

  spells
}

// `visible` has the readings whose temperatures may be shown.
fn Shipment.timeline_between(self, from: Int, to: Int, visible: [(Int, F64)]) -> Timeline {
  excursions = @spells(:excursion, from, to).map(((start, end)) => {
    causes = List.filled_by(end - start, i => start + i).flat_map(minute => @causes(minute))
    temperatures = causes.filter(reading => visible.has(reading)).map(reading => reading.1)
    Excursion {
      started_at: moment(start),
      ended_at: moment(end),
      seconds: 60 * (end - start),
      lowest_celsius: temperatures.min(),
      highest_celsius: temperatures.max(),
    }
  })

  gaps = @spells(:unknown, from, to).map(((start, end)) => Spell {
    started_at: moment(start),
    ended_at: moment(end),
    seconds: 60 * (end - start),
  })

  Timeline { excursions, gaps }
}

pub fn Shipment.timeline(self) -> Timeline {
  @timeline_between(@legs[0].start, @until(), @readings())
}

// As staff see it, or else as its custodian does.
pub fn Shipment.leg_timeline(self, leg: Leg, is_for_staff: Bool) -> Timeline {
  visible = @legs.filter(other => is_for_staff or other.custodian_id == leg.custodian_id)
  @timeline_between(leg.start, leg.end else @until(), visible.flat_map(other => other.counted()))
}

// ## Changing a shipment
// Each of these returns the status that the server should reply with.

pub type Recorder = staff | quality | admin

pub type Fix =
  | move_start(leg_index: Int, minute: Int)
  | move_delivery(minute: Int)
  | undo_delivery
  | insert_leg(custodian_id: Int, minute: Int)
  | remove_leg(leg_index: Int)
  | change_custodian(leg_index: Int, custodian_id: Int)
  | void(leg_index: Int, readings: List<(Int, F64)>)
  | restore(leg_index: Int, readings: List<(Int, F64)>)

pub type Change =
  | upload(custodian_id: Int, leg_index: Int, readings: List<(Int, F64)>)
  | hand_over(recorder: Recorder, custodian_id: Int, minute: Int)
  | deliver(recorder: Recorder, minute: Int)
  | adopt_limits
  | decide(outcome: Text, seen_revision: Int, replaces: Int?)
  | correct(seen_revision: Int, fix: Fix)

pub data Room { in_leg: Int = 100_000, in_shipment: Int = 250_000 }

fn Shipment.upload(
  edit self,
  custodian_id: Int,
  index: Int,
  readings: [(Int, F64)],
  room: Room,
) -> Int {
  if custodian_id != @legs[index].custodian_id { return 404 }

  var legs = copy @legs
  for reading in readings { legs[index].readings.push_unique(reading) }
  if legs[index].readings.size > room.in_leg
      or legs.sum(leg => leg.readings.size) > room.in_shipment {
    @has_run_out_of_room = true
    return 409
  }

  @legs = legs
  200
}

// With no next custodian, it's a delivery.
fn Shipment.end_leg(edit self, recorder: Recorder, minute: Int, next_custodian: Int?) -> Int {
  if @last_leg().end is not none or minute <= @last_leg().start { return 409 }

  var ended = copy self
  ended.legs[@legs.size - 1].end = minute
  if next_custodian is some(custodian_id) { ended.legs.push(Leg { custodian_id, start: minute }) }

  (was, would_be) = (@assessment(), ended.assessment())
  is_lower = would_be.totals.excursion_seconds < was.totals.excursion_seconds
    or would_be.out_of_range_readings < was.out_of_range_readings
  if is_lower and recorder != :quality { return 403 }

  @legs = ended.legs
  if next_custodian is none { 200 } else { 201 }
}

// Returns the kind's name, and the legs as they'd be, or none for a kind's own 409.
fn Shipment.fixed(self, fix: Fix) -> (Text, List<Leg>)? {
  var legs = copy @legs
  kind = match fix {
    :move_start(index, minute) => {
      legs[index].start = minute
      if index > 0 { legs[index - 1].end = minute }
      "move_start"
    }
    :move_delivery(minute) => {
      _ = try @last_leg().end
      legs[legs.size - 1].end = minute
      "move_delivery"
    }
    :undo_delivery => {
      _ = try @last_leg().end
      legs[legs.size - 1].end = none
      "undo_delivery"
    }
    :insert_leg(custodian_id, minute) => {
      index = try @legs.find_where(leg => not leg.is_outside(minute))
      legs[index].end = minute
      legs.insert(index + 1, Leg { custodian_id, start: minute, end: @legs[index].end })
      "insert_leg"
    }
    :remove_leg(index) => {
      if index == 0 or not legs[index].readings.is_empty() { return none }
      legs[index - 1].end = legs.remove(index).end
      "remove_leg"
    }
    :change_custodian(index, custodian_id) => {
      if not legs[index].readings.is_empty() { return none }
      legs[index].custodian_id = custodian_id
      "change_custodian"
    }
    :void(index, readings) => {
      for reading in readings { legs[index].voided.push_unique(reading) }
      "void"
    }
    :restore(index, readings) => {
      legs[index].voided.retain(reading => not readings.has(reading))
      "restore"
    }
  }

  (kind, legs)
}

fn Shipment.correct(edit self, seen_revision: Int, fix: Fix) -> Int {
  if fix is :void(index, readings) | :restore(index, readings)
      and not readings.all(reading => @legs[index].readings.has(reading)) {
    return 400
  }

  (kind, legs) = @fixed(fix) else return 409
  if seen_revision != @revision or legs == @legs { return 409 }
  if legs.any(leg => leg.end is some(end) and end <= leg.start) { return 409 }

  count = (legs.sum(leg => leg.voided.size) - @legs.sum(leg => leg.voided.size)).abs()
  @corrections.push(Correction {
    kind,
    count: if count > 0 { count } else { none },
    revision: @revision,
    legs_before: @shares().map(share => PastLeg {
      custodian_id: share.custodian_id,
      started_at: share.started_at,
      ended_at: share.ended_at,
    }),
  })

  @legs = legs
  201
}

fn Shipment.apply(
  edit self,
  change: Change,
  product_limits: Limits,
  room: Room,
  next_decision_id: Int,
) -> Int {
  match change {
    :upload(custodian_id, leg_index, readings) => @upload(custodian_id, leg_index, readings, room)
    :hand_over(recorder, custodian_id, minute) => @end_leg(recorder, minute, custodian_id)
    :deliver(recorder, minute) => @end_leg(recorder, minute, none)
    :correct(seen_revision, fix) => @correct(seen_revision, fix)
    :adopt_limits => {
      @limits = product_limits
      200
    }
    :decide(outcome, seen_revision, replaces) => {
      if seen_revision != @revision or replaces != @decisions.last()?.id { return 409 }
      @decisions.push(Decision {
        id: next_decision_id,
        outcome,
        revision: @revision,
        assessment: @assessment(),
      })

      @has_changed_since_decision = false
      201
    }
  }
}

// ## The whole service
// A product's id, a shipment's or a decision's is its position counting from 1.

pub data Model { product_limits: List<Limits>, room: Room, shipments: List<Shipment> = [] }

pub type Step =
  | ship(product_id: Int, custodian_id: Int, minute: Int)
  | set_limits(product_id: Int, limits: Limits)
  | change(shipment_id: Int, change: Change)

// Returns the status that the server should reply with.
pub fn Model.apply(edit self, step: Step) -> Int {
  match step {
    :ship(product_id, custodian_id, start) => {
      limits = @product_limits[product_id - 1]
      @shipments.push(Shipment { product_id, limits, legs: [Leg { custodian_id, start }] })
      201
    }
    :set_limits(product_id, limits) => {
      @product_limits[product_id - 1] = limits
      200
    }
    :change(id, change) => {
      next_decision_id = 1 + @shipments.sum(other => other.decisions.size)
      edit shipment = @shipments[id - 1]
      before = shipment.assessment()
      status =
        shipment.apply(change, @product_limits[shipment.product_id - 1], @room, next_decision_id)
      if shipment.assessment() != before {
        shipment.revision += 1
        shipment.has_changed_since_decision = true
      }

      status
    }
  }
}

pub fn Model.summaries(self) -> List<Summary> {
  List.filled_by(@shipments.size, i => {
    shipment = @shipments[i]
    decision = shipment.decisions.last()?.outcome
    needs_review = decision is not none and shipment.has_changed_since_decision
    Summary {
      id: i + 1,
      delivered_at: shipment.last_leg().end.map(end => moment(end)),
      assessed_until: moment(shipment.until()),
      has_old_limits: shipment.limits != @product_limits[shipment.product_id - 1],
      assessment: shipment.assessment(),
      standing: Standing {
        revision: shipment.revision,
        decision,
        decision_id: shipment.decisions.last()?.id,
        needs_review,
      },
    }
  })
}

// A custodian's rank is one more than the number who did worse with that product.
pub fn Model.report(self) -> List<ReportLine> {
  var held = List<(Int, Int, Share)>()  // a product's id, a shipment's position and one of its legs
  for i, shipment in @shipments {
    for share in shipment.shares() { held.push((shipment.product_id, i, share)) }
  }

  var lines = List<ReportLine>()
  for (product_id, custodian_id), legs in held.group_by(leg => (leg.0, leg.2.custodian_id)) {
    lines.push(ReportLine {
      product_id,
      rank: 0,
      custodian_id,
      shipments: Set.of(legs.map(leg => leg.1)).size,
      excursion_seconds: legs.sum(leg => leg.2.totals.excursion_seconds),
      unknown_seconds: legs.sum(leg => leg.2.totals.unknown_seconds),
    })
  }

  ranked = lines.map(line => ReportLine {
    ..line,
    rank: 1 + lines.count(other => {
      other.product_id == line.product_id
        and (other.excursion_seconds, other.unknown_seconds)
          > (line.excursion_seconds, line.unknown_seconds)
    }),
  })

  ranked.sorted_by(line => (line.product_id, line.rank, line.custodian_id))
}
