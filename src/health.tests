// What a monitor sees when the database goes away, and when it comes back.
import keys
import tasks
import server/scenarios { PeerResponse, anonymous, set_peer, wait }
import ./scenes { test_keys, with_company }

with scenarios, Keys, keys.KeyChecks = test_keys()

fn health() -> Int { anonymous().get("/healthz").status() }

test "the health check fails while the database is down, and passes once it's back" {
  with_company(company => {
    expect health() == 200

    set_peer("sql", :down)
    wait(10s)
    expect health() == 503

    set_peer("sql", :ok)
    wait(10s)
    expect health() == 200 and company.sam.get("/shipments").status() == 200
  })
}

// A silent one answers nothing, and its old connections stay dead once it's back.
type Outage = refusing | dropping | silent

fn begin(outage: Outage) {
  response: PeerResponse = match outage {
    :refusing => :down
    :dropping => :drop
    :silent => :stall
  }

  set_peer("sql", response, optional: true)  // Nobody may call until it's over.
  if outage == :silent { scenarios.silence_connections("sql") }
}

// Whether a monitor that asks every second gets this status within ten, and always after that.
fn settles_on(status: Int) -> Bool {
  deadline = Clock.now() + 10s
  while health() != status and Clock.now() < deadline { wait(1s) }
  if Clock.now() > deadline { return false }

  wait(deadline - Clock.now())
  scenarios.consistently(10s, () => health() == status)
}

test "the health check follows any outage within ten seconds, and tells nothing of it" {
  set_time_limit(5m)
  (outage, lasts, is_watched) = (each(Outage.all), each(10s, 5m), each(true, false))
  with_company(company => {
    // This leaves many connections open, which were last used at different times.
    _ = tasks.map(List.filled(20, "/shipments"), path => company.sam.get(path).status())
    for _ in 0..each(4, 8) {
      wait(1s)
      expect company.sam.get("/shipments").status() == 200 and health() == 200
    }

    begin(outage)
    if is_watched {
      expect settles_on(503)
      expect anonymous().get("/healthz").body == `{"error":"it can't be done now"}`
    }

    wait(lasts)
    set_peer("sql", :ok)
    if is_watched { expect settles_on(200) } else { wait(10s) }
    expect health() == 200 and company.sam.get("/shipments").status() == 200
  })
}
