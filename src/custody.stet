// Who had a shipment, and when. Each custodian's turn is a leg.
import error
import server/db { Tx }
import server/http { Staff }
import ./access { Locked }
import ./instants
import ./timeline { Instant }

pub fn begin_leg(
  staff: Staff<Text>,
  edit tx: Tx,
  locked: Locked,
  custodian_id: Int,
  start: Instant,
) {
  custodian = tx.one<Int>(
    "select id from {access.accounts(staff)} where id = {custodian_id} and role = 'custodian'"
  )
  _ = error.check_field("custodian_id", custodian, "isn't a custodian")
  tx.execute("""
    insert into {locked.legs()} (shipment_id, custodian_id, started_at)
    values ({locked.shipment_id}, {custodian_id}, {instants.timestamp(start)})
    """)
}
