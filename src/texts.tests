// What's accepted as a name, a reference, a reason or a note.
import json
import keys
import server/scenarios { Reply }
import ./scenes {
  Company, admin, at, chilled, product_body, shipment_body, test_keys, with_company,
}

with scenarios, Keys, keys.KeyChecks = test_keys()

table Field    | key: Str {
  account_name | "name"
  product_name | "name"
  reference    | "reference"
  reason       | "reason"
  note         | "note"
}

// Sends a request that's good but for this text. Shipment 1 has to be delivered.
fn Company.send_text(self, field: Field, text: Str) -> Reply {
  match field {
    :account_name =>
      admin().post("/accounts", json.object().text("name", text).text("role", "staff").finish())
    :product_name => @quinn.post("/products", product_body(text, chilled()))
    :reference => @sam.post("/shipments", shipment_body(text, @product_id, @carrier.id, at(0)))
    :reason => @quinn.post(
      "/shipments/1/corrections",
      json.object()
        .text("kind", "move_delivery")
        .text("at", at(100 + @revision(1)))
        .int("revision", @revision(1))
        .text("reason", text)
        .finish(),
    )
    :note => @quinn.post(
      "/shipments/1/decisions",
      json.object()
        .text("outcome", "rejected")
        .int("revision", @revision(1))
        .text("note", text)
        .finish(),
    )
  }
}

fn is_refused(reply: Reply, key: Str) -> Bool {
  reply.status() == 400 and reply.text_at("field") == key
}

test "a reason, a name or a reference that's blank or has a NUL is refused, by its field" {
  field = each(Field.reason, Field.account_name, Field.product_name, Field.reference)
  with_company(company => {
    id = company.delivered([])
    before = company.everything(id)
    for text in [" ", "\t\n", "a\u{0}b"] {
      expect is_refused(company.send_text(field, text), field.key)
    }

    expect company.everything(id) == before
    expect company.send_text(field, " late scan ").text_at(field.key) == " late scan "
  })
}

test "a note may be blank, but neither it nor the reference filter may have a NUL" {
  with_company(company => {
    _ = company.delivered([])
    expect is_refused(company.send_text(:note, "a\u{0}b"), "note")
    expect is_refused(company.carrier.client.get("/legs?reference=a%00b"), "reference")
    expect company.send_text(:note, " ").text_at("note") == " "
  })
}
