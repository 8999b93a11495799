// Reads the replies that scenes get.
import server/scenarios { Reply }
import ./requests { at }

// Returns a time as a reply has it.
pub fn shown(minute: Int) -> Text { at(minute).replace(".000Z", "Z") }

// Returns the safe, excursion and unknown minutes at a path in a reply.
pub fn minutes(reply: Reply, path: Str = "assessment.totals") -> List<F64> {
  ["safe", "excursion", "unknown"].map(kind => F64(reply.int_at("{path}.{kind}_seconds")) / 60.0)
}
