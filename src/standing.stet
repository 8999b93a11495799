// Where a shipment stands.
import json { Json }
import sql { Row }
import ./exposure { Totals, Verdict }
import ./timeline { Limits }

// What quality staff go by. It counts the readings that are out of range, since one that falls in a
// gap or in a known excursion is news even though it moves no total.
pub data Assessment is Json, Row {
  limits: Limits,
  verdict: Verdict,
  totals: Totals,
  out_of_range_readings: Int,
}
