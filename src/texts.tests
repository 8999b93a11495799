// What's accepted as a name, a reference, a reason or a note.
import json
import keys
import random
import server/scenarios { Reply }
import ./companies { Company }
import ./replies { refused_field }
import ./requests { at, chilled, product_body, shipment_body }
import ./scenes { admin, test_keys, with_company }

with scenarios, Keys, keys.KeyChecks = test_keys()

table Field    | key: Str {
  account_name | "name"
  product_name | "name"
  reference    | "reference"
  reason       | "reason"
  note         | "note"
}

// Sends a request that's good but for this text. Shipment 1 has to be delivered.
fn Company.send_text(self, field: Field, text: Str) -> Reply {
  shipment = @shipment(1)
  revision = shipment.int_at("standing.revision")
  body = json.object().text(field.key, text)
  match field {
    :account_name => admin().post("/accounts", body.text("role", "staff").finish())
    :product_name => @quinn.post("/products", product_body(text, chilled()))
    :reference => @sam.post("/shipments", shipment_body(text, @product_id, @carrier.id, at(0)))
    :reason => {
      moved = body.text("kind", "move_delivery").text("at", at(100 + revision))
      @quinn.post("/shipments/1/corrections", moved.int("revision", revision).finish())
    }
    :note => {
      latest = shipment.json_at("standing.decision_id").to_int()
      rejected = body.text("outcome", "rejected").put("replaces", latest)
      @quinn.post("/shipments/1/decisions", rejected.int("revision", revision).finish())
    }
  }
}

test "a reason, a name or a reference that's blank or has a NUL is refused, by its field" {
  field = each(Field.reason, Field.account_name, Field.product_name, Field.reference)
  with_company(company => {
    id = company.delivered([])
    before = company.everything(id)
    for text in [" ", "\t\n", "a\u{0}b"] {
      expect refused_field(company.send_text(field, text)) == field.key
    }

    expect company.everything(id) == before
    expect company.send_text(field, " late scan ").text_at(field.key) == " late scan "
  })
}

test "a note may be blank, but neither it nor the reference filter may have a NUL" {
  with_company(company => {
    _ = company.delivered([])
    expect refused_field(company.send_text(:note, "a\u{0}b")) == "note"
    expect refused_field(company.carrier.client.get("/legs?reference=a%00b")) == "reference"
    expect company.send_text(:note, " ").text_at("note") == " "
  })
}

test "references are compared exactly" {
  with_company(company => {
    _ = company.ship("S-1")
    for text in ["s-1", "S-1 "] { expect company.send_text(:reference, text).status() == 201 }
    expect company.sam.get("/legs?reference=S-1").int_at("items.size") == 1

    again = company.send_text(:reference, "S-1")
    expect again.status() == 409 and again.text_at("code") == "reference_taken"
  })
}

test "a reference's length and a note's are counted in characters" {
  with_company(company => {
    _ = company.delivered([])
    for (field, longest) in [(Field.reference, 100), (Field.note, 4000)] {
      expect company.send_text(field, "é".repeat(longest)).status() == 201
      expect refused_field(company.send_text(field, "é".repeat(longest + 1))) == field.key
    }
  })
}

const spaces: List<Text> = [
  " ",
  "\t",
  "\n",
  "\r",
  "\u{c}",
  "\u{85}",
  "\u{a0}",
  "\u{2003}",
  "\u{2028}",
  "\u{3000}",
  "\u{200b}",
  "\u{feff}",
]

const others: List<Text> = ["\u{0}", "a", "é", "'", "\\", "%", "\u{1}", "\u{301}", "\u{1f9ca}"]

test "any text is kept exactly as sent, unless it's blank or has a NUL" (seed: u64) {
  set_time_limit(5m)
  with_company(company => {
    _ = company.delivered([])
    var rng = random.new(seed), tried = Set<Text>()
    for _ in 0..20 {
      pieces = List.filled_by(rng.below(4), _ => {
        kind = if rng.below(3) == 0 { others } else { spaces }
        kind[rng.below(kind.size)]
      })

      text = pieces.join("")
      if tried.has(text) { continue }  // A name can only be taken once.
      tried.add(text)

      (is_blank, has_nul) = (pieces.all(piece => spaces.has(piece)), pieces.has("\u{0}"))
      for field in Field.all {
        reply = company.send_text(field, text)
        if has_nul or (is_blank and field != :note) {
          expect refused_field(reply) == field.key
        } else {
          expect reply.status() == 201 and reply.text_at(field.key) == text
        }
      }

      found = company.sam.get("/legs?reference={text.percent_encode()}")
      if has_nul or text.is_empty() {
        expect refused_field(found) == "reference"
      } else {
        expect found.int_at("items.size") == if is_blank { 0 } else { 1 }
      }
    }
  })
}
