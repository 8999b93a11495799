// Reads the replies that scenes get.
import json
import server/scenarios { Reply }
import ./requests { at }

// Returns a time as a reply has it.
pub fn shown(minute: Int) -> Text { at(minute).replace(".000Z", "Z") }

// Returns the safe, excursion and unknown minutes at a path in a reply.
pub fn minutes(reply: Reply, path: Str = "assessment.totals") -> List<F64> {
  ["safe", "excursion", "unknown"].map(kind => F64(reply.int_at("{path}.{kind}_seconds")) / 60.0)
}

// Returns one flag of each item in a list.
pub fn listed_flags(page: Reply, name: Str) -> List<Bool> {
  List.filled_by(
    page.int_at("items.size"),
    i => json.decode<Bool>(page.json_at("items.{i}.{name}")),
  )
}

// Returns the field that a reply names, which has to be a 400.
pub fn refused_field(reply: Reply) -> Text {
  expect reply.status() == 400
  reply.text_at("field")
}
