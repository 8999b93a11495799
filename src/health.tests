// What a monitor sees when the database goes away, and when it comes back.
import keys
import server/scenarios { anonymous, set_peer, wait }
import ./scenes { test_keys, with_company }

with scenarios, Keys, keys.KeyChecks = test_keys()

fn health() -> Int { anonymous().get("/healthz").status() }

test "the health check fails while the database is down, and passes once it's back" {
  with_company(company => {
    expect health() == 200

    set_peer("sql", :down)
    wait(10s)
    expect health() == 503

    set_peer("sql", :ok)
    wait(10s)
    expect health() == 200 and company.sam.get("/shipments").status() == 200
  })
}
