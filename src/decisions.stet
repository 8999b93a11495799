// Quality staff release or reject a shipment. To review a decision, they make another.
import error
import json { Json }
import sql { Row }
import time { Timestamp }
import server/db { Page, Tx }
import server/http { Created, Staff }
import server/owned
import server/row
import server/row_ids { Id }
import server/verbs { Verbs }
import ./access { Bearer, Decisions, Quality }
import ./lists
import ./shipments
import ./standing { Assessment, Outcome, Seen, Standing }
import ./texts { Note }

pub fn add_routes(edit router: http.Router<Bearer>) {
  router.query("GET /shipments/:id/decisions", list_decisions)
  router.change("POST /shipments/:id/decisions", decide)
}

// `assessment` is as it was when they decided.
data Decision is Json, Row {
  id: Id<Decisions>,
  outcome: Outcome,
  note: Text,
  decided_by: Int,
  decided_at: Timestamp,
  revision: Int,
  assessment: Assessment,
}

fn list_decisions(
  staff: Staff<Bearer>,
  edit tx: Tx,
  id: Int,
  paging: owned.Wanted<100>,
  request: http.Request,
) -> Page<Decision> {
  wanted = lists.page_wanted(request, paging)
  shipments.check_exists(staff, edit tx, id)
  tx.page<Decision>(access.decisions(staff).where("shipment_id = {id}"), "id", wanted)
}

data NewDecision is Json { outcome: Outcome, revision: Int, replaces: Int? = none, note: Note = "" }
data ShipmentRow is Row { id: Int, assessment: Assessment, standing: Standing }

data DecisionRow is Row {
  shipment_id: Int,
  outcome: Outcome,
  note: Text,
  decided_by: Int,
  revision: Int,
  assessment: Assessment,
}

fn decide(quality: Quality, edit tx: Tx, id: Int, new: NewDecision) -> Created<Decision> {
  locked = access.lock_shipment(quality.staff, edit tx, id)
  before = row.required(tx.find<ShipmentRow>(locked.shipment(), id))
  decisions = locked.decisions(quality)
  latest_id = tx.one<Int>("select id from {decisions} order by id desc limit 1")
  seen = Seen { revision: new.revision, decision_id: new.replaces }
  decided = match before.standing.after_decision(new.outcome, latest_id, seen) {
    :accepted(next) => next
    :stale_revision => fail standing.stale_revision()
    :stale_decision => fail error.conflict(
      "`replaces` isn't the shipment's latest decision, so look at it again.",
      code: "stale_decision",
    )
  }

  tx.insert(decisions, DecisionRow {
    shipment_id: id,
    outcome: new.outcome,
    note: new.note,
    decided_by: quality.staff.id.account_id,
    revision: decided.revision,
    assessment: before.assessment,
  })

  tx.save(locked.shipment(), before, ShipmentRow { ..before, standing: decided })
  Created(row.required(tx.one<Decision>("select * from {decisions} order by id desc limit 1")))
}
